// What the picture remembers between frames, so that it glides after the rules' sudden changes.
import ../body
import ../landmarks { Landmark, companion }
import ../member { Member }
import ./camera { Camera }
import ./paint { mix }

// In meters. It has room for the founders and the longest order.
const closest_view = 16.0

// `growth` goes from 0 to 1 as a bud swells, and `layer` is where its tentacle has got to.
pub data Pose { sag: F64, layer: F64 = -1.0, growth: F64 = 0.0 }

pub data Scene {
  seconds: F64 = 0.0,
  meters_in_view: F64 = closest_view,
  seconds_since_break: F64 = 0.0,
  lens_meters: F64 = 0.0,
  lens_strength: F64 = 0.0,
  poses: List<Pose> = [],
  landmark_opacities: List<F64> = Landmark.all.map(_ => 0.0),
}

// The share of the way to a target that's covered in this time.
fn easing(seconds: F64, rate: F64) -> F64 { 1.0 - (-seconds * rate).exp() }

pub fn Scene.follow(edit self, members: [Member], seconds: F64) {
  share = easing(seconds, 5.0)
  @poses.truncate(members.size)
  for place, sag in body.sags(members.map(member => member.kind)) {
    if place == @poses.size { @poses.push(Pose { sag: F64(sag) }) }
    edit pose = @poses[place]
    pose.sag = mix(pose.sag, F64(sag), share)
    pose.layer = mix(pose.layer, F64(Int(body.layer_reached(sag))), share)
    pose.growth = mix(pose.growth, 1.0, share)
  }
}

// Pulls back or closes in to fit a colony of this length, and the landmark that's behind it.
pub fn Scene.frame(edit self, meters: Int, landmark: Landmark?, seconds: F64) {
  longest = max(meters, landmark?.meters else 0)
  @glide_to(max(F64(longest) * 1.1, closest_view), landmark, seconds)
}

// A colony that's shorter than its landmark gets as much room as can be had without cropping that.
pub fn Scene.frame_ending(edit self, meters: Int, seconds: F64) {
  landmark = companion(meters)
  @glide_to(max(F64(meters) * 1.1, F64(landmark.meters) * 1.005), landmark, seconds)
}

fn Scene.glide_to(edit self, meters_in_view: F64, landmark: Landmark?, seconds: F64) {
  share = easing(seconds, 2.0)
  @meters_in_view = mix(@meters_in_view, meters_in_view, share)
  for index, other in Landmark.all {
    edit opacity = @landmark_opacities[index]
    opacity = mix(opacity, if landmark == other { 1.0 } else { 0.0 }, share)
  }
}

pub fn Scene.aim_lens(edit self, meters: F64?, seconds: F64) {
  @lens_meters = meters else @lens_meters
  @lens_strength = mix(@lens_strength, if meters is none { 0.0 } else { 1.0 }, easing(seconds, 8.0))
}

pub fn Scene.camera(self, width: F64, height: F64) -> Camera {
  Camera {
    width,
    height,
    meters_in_view: @meters_in_view,
    lens_meters: @lens_meters,
    lens_strength: @lens_strength,
  }
}

// How far a broken piece has drifted off, from 0 to 1.
pub fn Scene.parting(self) -> F64 { easing(@seconds_since_break, 1.2) }

// How far the colony has drawn up into its lane, from 0 to 1. It's there before the text comes.
pub fn Scene.lift(self) -> F64 { easing(max(@seconds_since_break - 0.6, 0.0), 5.0) }

// How far the sea has given way to the diagram, from 0 to 1. It waits for the break to be seen.
pub fn Scene.aftermath(self) -> F64 { easing(max(@seconds_since_break - 1.25, 0.0), 3.0) }
