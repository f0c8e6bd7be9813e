// What a visitor reads first.
import messages { translate }
import ../../share/mix { Mix }
import ../../src/access { Availability }
import ./table_drawing { TableDrawing }

const example = Availability {
  mix: Mix { seats: 12, ages: [], districts: [] },
  seated: 7,
  waiting: 0,
}

pub view Welcome() {
  <div class="welcome">
    <div class="stack">
      <h1>{translate("Talk about Chile's constitution, at a table with room for every voice")}</h1>
      <ol>
        <li>
          {translate(
            "Tell us your age group and your district. First we'll explain who can see them or work them out."
          )}
        </li>
        <li>
          {translate(
            "Ask for a seat. It's yours, unless it's being kept for a group that the table still lacks."
          )}
        </li>
        <li>
          {translate("If you have to wait, we'll show you sessions that have room for you now.")}
        </li>
      </ol>
    </div>
    <div class="wide-only" aria-hidden="true"><TableDrawing availability={example} kept={3}/></div>
  </div>
}
