// A small plan of a finish.
import ../rules/finish { Finish }
import ../rules/layout { lay_out }
import ../rules/survey { Survey }
import ./shapes

pub view Thumbnail(survey: Survey, finish: Finish) {
  live yard = survey.ground.area()

  <svg viewBox={shapes.view_box(@yard)} aria-hidden="true">
    <path class="lawn" d={shapes.outline(@yard)}/>
    for i, obstacle in survey.obstacles key i {
      <path class="obstacle" d={shapes.outline(obstacle.area())}/>
    }
    for i, slab in finish.paving key i { <path class="paved" d={shapes.outline(slab.area())}/> }
    <path class="way" d={shapes.line(finish.way.points)}/>
    for i, placed in lay_out(survey, finish.pieces).placed key i {
      <path class="deck" class.added={i >= finish.kept} d={shapes.outline(placed.area())}/>
    }
  </svg>
}
