import icons { Icon }
import ../state/workshop
import ../world/tricks { Trick }

pub view TrickList() {
  <div>
    <h3>"Tricks: {workshop.tricks_done.size} of {Trick.all.size}"</h3>
    <ul class="tricks">
      for trick in Trick.all {
        is_done = workshop.tricks_done.has(trick)
        <li class.done={is_done}>
          <Icon name={if is_done { icons.circle_check } else { icons.circle }}/>
          <span>{trick.label}</span>
          if is_done { <small class="sr-only">"done"</small> }
        </li>
      }
    </ul>
  </div>
}

pub view NextTrick() {
  live next = Trick.all.first_where(trick => not workshop.tricks_done.has(trick))

  <p class="next-trick">
    if @next is some(trick) { <strong>"Next trick: {trick.label}. "</strong> }
    <span class="muted hint">{@next?.hint else "That's every trick. The dishes can wait."}</span>
  </p>
}
