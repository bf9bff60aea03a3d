// What the picture remembers between frames, so that it glides after the rules' sudden changes.
import ../body
import ../member { Member }
import ./paint { mix }

// `growth` goes from 0 to 1 as a bud swells, and `layer` is where its tentacle has got to.
pub data Pose { sag: F64, layer: F64 = -1.0, growth: F64 = 0.0 }

pub data Scene { seconds: F64 = 0.0, meters_in_view: F64 = 16.0, poses: List<Pose> = [] }

// The share of the way to a target that's covered in this time.
fn easing(seconds: F64, rate: F64) -> F64 { 1.0 - (-seconds * rate).exp() }

pub fn Scene.follow(edit self, members: [Member], seconds: F64) {
  share = easing(seconds, 5.0)
  @poses.truncate(members.size)
  for place, sag in body.sags(members.map(member => member.kind)) {
    if place == @poses.size { @poses.push(Pose { sag: F64(sag) }) }
    edit pose = @poses[place]
    pose.sag = mix(pose.sag, F64(sag), share)
    pose.layer = mix(pose.layer, F64(Int(body.layer_reached(sag))), share)
    pose.growth = mix(pose.growth, 1.0, share)
  }
}

pub fn Scene.zoom_toward(edit self, meters: F64, seconds: F64) {
  @meters_in_view = mix(@meters_in_view, meters, easing(seconds, 2.0))
}
