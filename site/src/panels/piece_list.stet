// The ramp so far, from the door down. Each piece can be adjusted or taken out.
import icons { Icon }
import ../desk
import ../rules/geometry { Turn }
import ../rules/parts { Piece }
import ../words
import ./measure { Number }

pub view PieceList() {
  <header>
    <h2>"From the door down"</h2>
    <button
      class="ghost small"
      disabled={desk.pieces.is_empty()}
      on.click={desk.change(job => job.pieces.clear())}
    >
      "Clear"
    </button>
  </header>
  if desk.pieces.is_empty() {
    <p class="muted">"Start with a landing outside the door."</p>
  }
  <ol class="pieces" tabindex="-1">
    for index, piece in desk.pieces key index { <Row index={index} piece={piece}/> }
  </ol>
}

view Row(index: Size, piece: Piece) {
  fn replace_with(changed: Piece) { desk.change(job => job.pieces[index] = changed) }

  <li class.faulty={desk.reviewed.faults.any(fault => fault.blames(index))}>
    <b>"{index + 1}"</b>
    <span class="name">
      {words.piece_name(piece)}
      if piece.is_section() { <small>" {words.slope(piece)}"</small> }
    </span>
    match piece {
      :section(section, drop) => <Number
        label="Drop of piece {index + 1}"
        unit="mm"
        amount={drop}
        on.enter={replace_with(:section(section, value))}
      />
      :landing(landing, turn) => <select
        aria-label="Way off piece {index + 1}"
        value={turn}
        on.change={replace_with(:landing(landing, value))}
      >
        for choice in Turn.all { <option value={choice.name}>{choice.name}</option> }
      </select>
    }
    <button
      class="ghost icon small"
      aria-label="Remove piece {index + 1}"
      on.click={desk.change(job => _ = job.pieces.remove(index))}
    >
      <Icon name={icons.x}/>
    </button>
  </li>
}
