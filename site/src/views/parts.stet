// Small views that several others use.
import ../rules/network { Point }
import ../scene

pub view PointLink(point: Point) {
  <button type="button" class="link" on.click={scene.select(point.id)}>{point.name}</button>
}
