// How many of each part the depot has.
import ../desk
import ../rules/stock { Part, catalogue }
import ../words
import ./measure { Number }

pub view DepotForm() {
  <p class="hint">"Finishes only use what's counted here, down to the legs."</p>
  <ul>
    for part in catalogue key part { <Shelf part={part}/> }
  </ul>
}

view Shelf(part: Part) {
  <li>
    <div>{words.part_name(part)} <small>{words.part_size(part)}</small></div>
    <Number
      label="{words.part_name(part)}s in stock"
      amount={desk.job.stock.count(part)}
      on.enter={desk.change(job => job.stock.counts[part] = value)}
    />
  </li>
}
