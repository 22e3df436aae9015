// The depot's parts, each of which snaps on to the end of the ramp.
import icons { Icon }
import ../desk
import ../rules/geometry { Turn }
import ../rules/grading { next_section }
import ../rules/parts { Landing, Piece, Section }
import ../rules/stock { Part, needed }
import ../scene
import ../words

pub view Tray() {
  <h2>"Snap on a section"</h2>
  <div class="sections">
    for section in Section.all { <SectionButton section={section}/> }
  </div>
  <div class="slope-choice">
    <span id="slope-label">"Slope"</span>
    <div class="segmented" role="group" aria-labelledby="slope-label">
      for ratio in desk.ratios {
        <button
          class="small"
          aria-pressed={ratio == desk.ratio}
          on.click={desk.choose_ratio(ratio)}
        >
          "1:{ratio}"
        </button>
      }
    </div>
  </div>
  <h2>"Snap on a landing"</h2>
  <ul class="landings">
    for landing in Landing.all {
      <li>
        <div>
          {landing.label}
          <small>"{landing.width} × {landing.length} · " <Spare part={:landing(landing)}/></small>
        </div>
        for turn in [Turn.left, :straight, :right] {
          <LandingButton landing={landing} turn={turn}/>
        }
      </li>
    }
  </ul>
}

view SectionButton(section: Section) {
  <SnapButton
    aria-label="Add {section.length} section"
    piece={next_section(desk.job, section, desk.ratio)}
  >
    <span
      class="wedge"
      style.width="{section.length / 24}%"
      style.height="{section.length / 150}px"
    ></span>
    "{section.length}"
    <small><Spare part={:section(section)}/></small>
  </SnapButton>
}

view LandingButton(landing: Landing, turn: Turn) {
  <SnapButton
    class="icon"
    aria-label="{landing.label}, {words.turn_name(turn)}"
    data-tip={words.turn_name(turn)}
    piece={:landing(landing, turn)}
  >
    match turn {
      :left => <Icon name={icons.corner_up_left}/>
      :straight => <Icon name={icons.arrow_up}/>
      :right => <Icon name={icons.corner_up_right}/>
    }
  </SnapButton>
}

view SnapButton(piece: Piece, children: view(), ...button) {
  <button
    on.click={desk.change(job => job.pieces.push(piece))}
    on.pointerenter={scene.try_out(desk.pieces + [piece], desk.pieces.size, desk.job.pad())}
    on.pointerleave={scene.end_preview()}
    ...
  >
    children()
  </button>
}

// A part that has run out can still be snapped on, to see what would have to be ordered.
view Spare(part: Part) {
  live spare = desk.job.stock.count(part) - needed(part, desk.pieces, [])

  <span class="spare" class.danger={@spare <= 0}>
    if @spare < 0 { "{-@spare} short" } else { "{@spare} left" }
  </span>
}
