// Who is doing what at the minute that's shown, and why.
import ./game
import ./reasons
import ./rules/crew { Adult }
import ./rules/jobs { hungry_below, well_fed }
import ./scene/figures { Portrait }
import ./words

pub view Roster() {
  <section class="roster">
    <h3>"Who is doing what at {words.clock(game.shown.minute())}"</h3>
    <ul>
      for i, adult in game.shown.adults key adult.meerkat.id {
        <AdultRow
          adult={adult}
          doing={reasons.doing(game.shown, i)}
          reason={reasons.why(game.shown, i)}
        />
      }
    </ul>
    <p class="muted">
      "Bars show bellies. Below {hungry_below / 10}% everyone digs, and from {well_fed / 10}% the keenest volunteer."
    </p>
  </section>
}

view AdultRow(adult: Adult, doing: Str, reason: Str) {
  <li class="job-{adult.job.name}">
    <Portrait/>
    <div class="about">
      <strong class="who">{adult.meerkat.name}</strong>
      <span class="job"><span class="swatch"></span>{doing}</span>
      <span
        class="belly"
        class.hungry={adult.belly < hungry_below}
        class.full={adult.belly >= well_fed}
      >
        <span class="bar"><span style.width="{adult.belly / 10}%"></span></span>
        <span class="percent">"{adult.belly / 10}%"</span>
      </span>
      <small class="reason">{reason}</small>
    </div>
  </li>
}
