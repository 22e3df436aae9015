// The ways to finish the ramp, or the news that it's finished.
import icons { Icon }
import ../changes { Changes }
import ../checks
import ../desk
import ../drawing/thumbnail { Thumbnail }
import ../offers
import ../ride
import ../rules/finish { Finish }
import ../rules/order { Shortage }
import ../rules/parts { Piece, total_length }
import ../rules/paving { last_square_faults }
import ../rules/shortlist { merits }
import ../scene
import ../words
import ./stage

pub view FinishList() {
  <div id="finishes" tabindex="-1">
    if desk.reviewed.is_finished() { <Finished/> } else { <Offers/> }
  </div>
}

view Finished() {
  fn try_the_ride() {
    stage.show_model()
    Window.scroll_into_view("picture")
    ride.go()
  }

  <div class="done">
    <h2>"It reaches the ground gently enough"</h2>
    <p>
      "{words.metres(total_length(desk.pieces))} of ramp, {steepness(desk.pieces)}."
      if desk.reviewed.way is some(way) {
        " Then it's about {words.metres(way.length())} to the gate."
      }
    </p>
    <button class="primary" on.click={Window.scroll_to("sheet")}>
      "See the parts and leg heights"
    </button>
    <button on.click={try_the_ride()}><Icon name={icons.accessibility}/>"Try the ride home"</button>
  </div>
}

view Offers() {
  <h2>"Ways to finish"</h2>
  match offers.current {
    :searching => <div class="skeleton" role="status" aria-label="Looking for ways to finish"></div>
    :nothing_yet(to_order) => <NothingYet to_order={to_order}/>
    :nothing(to_order) => <Nothing to_order={to_order}/>
    :found(finishes) => for i, finish in finishes key i {
      <Offer finish={finish} rivals={finishes}/>
    }
  }
}

view NothingYet(to_order: List<Shortage>) {
  live is_looking = offers.keep_looking.running

  <div class="no-finish">
    <p>
      "No finish has been found at 1:{desk.ratio} with what's in the depot. The search stopped early, so a ramp may still fit."
    </p>
    <div class="row looking">
      <button on.click={if @is_looking { offers.stop_looking() } else { offers.keep_looking() }}>
        if @is_looking { "Stop" } else { "Keep looking" }
      </button>
      <span class="row" role="status">
        if @is_looking { <span class="spinner"></span>"Looking for a ramp…" }
      </span>
    </div>
    <Order to_order={to_order}/>
    <AboutGroundworks/>
  </div>
}

view Nothing(to_order: List<Shortage>) {
  <div class="no-finish">
    <p>
      "No finish was found at 1:{desk.ratio} with what's in the depot, even from the door. The search ran to its end."
    </p>
    if to_order.is_empty() {
      <p>
        "Nothing was found with more stock either. The yard may be too small or too steep for these limits, or the way to the gate may be blocked."
      </p>
    }
    <Order to_order={to_order}/>
    <AboutGroundworks/>
  </div>
}

// Once there's a pad, what rules out every path is among the job's own problems.
view AboutGroundworks() {
  if desk.job.groundworks == :off {
    <p class="groundworks">
      "A level pad and a laid path may help. To try them, allow groundworks under Survey."
    </p>
  } else if desk.job.groundworks == :allowed {
    for i, fault in last_square_faults(desk.survey, desk.limits) key i {
      <p class="groundworks">{checks.explain(fault, desk.job)}</p>
    }
  }
}

view Order(to_order: List<Shortage>) {
  if not to_order.is_empty() {
    <p>"There'd be a finish with these as well:"</p>
    <ul>
      for shortage in to_order key shortage.part {
        <li>"{shortage.count} × {words.part_name(shortage.part)}"</li>
      }
    </ul>
  }
}

view Offer(finish: Finish, rivals: [Finish]) {
  live changes = Changes.of(finish, desk.job)

  fn accept() {
    offers.accept(finish)
    Window.focus("finishes")
  }

  <button
    class="plain offer"
    on.click={accept()}
    on.pointerenter={scene.try_out(finish.pieces, finish.kept, finish.pad)}
    on.pointerleave={scene.end_preview()}
    on.focus={scene.try_out(finish.pieces, finish.kept, finish.pad)}
    on.blur={scene.end_preview()}
  >
    <Thumbnail survey={desk.survey} finish={finish}/>
    <span class="about">
      <strong>{@changes.title()}</strong>
      if @changes.note() is some(note) { <small>{note}</small> }
      for warning in @changes.warnings() { <span class="warning">{warning}</span> }
      <small>{steepness(finish.pieces)}</small>
      <small>"Then {words.metres(finish.way.length())} to the gate"</small>
      if finish.pad is some(level) {
        earth = finish.earth
        <small>"Pad at {words.level(level)}, and a laid path"</small>
        <small>"Deepest dig {words.mm(earth.deepest_dig)}"</small>
        <small>"Highest fill {words.mm(earth.highest_fill)}"</small>
        <small>"Moves {words.volume(earth.moved())} of earth"</small>
      }
      <span class="merits">
        for merit in merits(finish, rivals) { <span class="badge primary">{merit.label}</span> }
      </span>
    </span>
  </button>
}

fn steepness(pieces: [Piece]) -> Text {
  steepest =
    pieces.filter(piece => piece.drop() > 0).min_by(piece => piece.length() * 10 / piece.drop())
  if steepest is some(piece) { "{words.slope(piece)} at steepest" } else { "all level" }
}
