import ./rules/family { Family }
import ./scene/scene { Scene }

view Page() {
  live family = Family(1)

  <main>
    <h1>"Somebody Has to Watch"</h1>
    <Scene day={@family.wake(@family.plan_for(:dunes))}/>
  </main>
}
