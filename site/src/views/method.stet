// What the numbers assume, for someone who's about to rely on them.
import ../rules/deck { rehearsals }

pub view Method() {
  <details class="panel method">
    <summary>"How this is worked out"</summary>
    <ul>
      <li>
        "The page rehearses your recruiting {rehearsals.with_commas()} times, with each person passing or not by chance. "
        "The chance is the share of rehearsals that fill the order, and is usually within two points."
      </li>
      <li>
        "The answer is the slowest daily pace that reaches your confidence, and then the fewest applicants at that pace."
      </li>
      <li>
        "Applicants are counted on days when the first stage is open, so count a weekend’s as Monday’s."
      </li>
      <li>
        "Each stage sees people in the order they arrive. Anyone it has no room for stays in line for its next open day."
      </li>
      <li>
        "A wait comes after its stage, and runs through weekends. It may end on the start date, but no stage is held that day."
      </li>
      <li>
        "A group has already been seen, so it takes none of its stage’s places. Those who pass join the next line on the day that its wait ends."
      </li>
      <li>
        "The log moves people on from where you first had them. Someone whose result is to come stays in that stage’s wait, and is planned for at its pass rate."
      </li>
      <li>
        "Today’s entry counts at once. Its applicants are part of today’s pace, and the people whom a stage has seen have taken today’s places."
      </li>
      <li>
        "The last day to apply is for someone who finds no line. The longer the lines, the less its applicants add."
      </li>
      <li>
        "Your pass rates are taken as true, and people as independent. A snowstorm or a rival’s pay raise isn’t in here."
      </li>
    </ul>
  </details>
}
