// A planner for wheelchair ramps that are built from stock parts.
import icons { Icon }
import extra/zoomable { Zoomable }
import ./desk
import ./drawing/plan { Plan }

view Page() {
  <div class="app">
    <header class="top">
      <h1><Icon name={icons.accessibility}/>"Ramp to the Front Door"</h1>
    </header>
    <main class="bench">
      <section class="stage" aria-label="Drawings">
        <div class="picture">
          <Zoomable label="The plan" fills={true}>
            <Plan survey={desk.survey} reviewed={desk.reviewed}/>
          </Zoomable>
        </div>
      </section>
    </main>
  </div>
}
