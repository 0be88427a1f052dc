// The city's rules in plain words.
import ./units { metres }
import ./zoning

pub view Rules() {
  <section class="rules">
    <h2>"The rules in Marrowgate"</h2>
    <p>"An outbuilding needs no permit if it keeps all four."</p>
    <ol>
      <li>
        <strong>"Stand back. "</strong>
        "Its walls are at least {metres(zoning.front_street_setback)} from the front street, {metres(zoning.other_street_setback)} from any other street, and {metres(zoning.fence_setback)} from a fence."
      </li>
      <li>
        <strong>"Stay low. "</strong>
        "No part of its roof is over a limit that starts at {metres(zoning.height_at_boundary)} on each boundary, and rises {metres(zoning.rise_per_metre)} a metre to {metres(zoning.height_cap)}."
      </li>
      <li>
        <strong>"Leave a garden. "</strong>
        "All the roofs together cover at most {zoning.coverage_percent}% of the lot. Overhangs count, and overlaps count once."
      </li>
      <li>
        <strong>"Leave a path. "</strong>
        "Its walls are at least {metres(zoning.building_gap)} from any other building's, measured square to them."
      </li>
    </ol>
    <p>"Marrowgate is made up. For a real shed, ask your own planning office."</p>
  </section>
}
