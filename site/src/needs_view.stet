// Where the shed misses her own needs. It's kept apart from the verdict, which is the city's.
import ./needs_wording { shortfalls, trespasses }
import ./state

pub view UnmetNeeds() {
  (too_little, on_patches) = (shortfalls(state.shown), trespasses(state.shown))

  if too_little.is_empty() and on_patches.is_empty() { return }

  <section class="unmet">
    <h2>"It misses what you need"</h2>
    <ul>
      for sentence in too_little + on_patches { <li>{sentence}</li> }
    </ul>
    if not on_patches.is_empty() {
      <p>"That's the least that it would have to slide, square to the lot, to leave a patch."</p>
    }
  </section>
}
