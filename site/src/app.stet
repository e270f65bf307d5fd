import vectors { vec3 }
import extra/space { Quat }
import ./drawing/figure
import ./drawing/hatching { Style }
import ./drawing/scene { Scene }
import ./minerals/catalog { Mineral }
import ./minerals/specimen

view Page() {
  <main>
    for mineral in Mineral.all {
      seen = Scene(
        specimen.grow(mineral, 1).map(scene.grow),
        Quat.from_rotation_vector(vec3(0.2, 0.0, 0.0)),
      )
      <svg viewBox="-400 -400 800 800" width="640" role="img" aria-label={mineral.title}>
        for index, drawn in figure.draw(seen, Style.all[Int(mineral) % 3]) key index {
          for tint in drawn.tints {
            <path d={tint.data} fill="rgb({tint.color.0},{tint.color.1},{tint.color.2})"/>
          }
          for ink in drawn.inks {
            <path d={ink.data} stroke="black" stroke-linecap="round" stroke-width={ink.nib.width}/>
          }
        }
      </svg>
    }
  </main>
}
