// The main canvas, which is painted afresh in every frame.
import browser
import ../clock
import ../dive { Dive }
import ../draw/camera { Camera }
import ../draw/chain { draw_chain }
import ../draw/layout
import ../draw/ocean
import ../draw/paint { Pen }
import ../draw/scene { Scene }
import ../game
import ../member { Member }
import ../order { founders, kind_at }
import ../water { Water }
import ../landmarks { Landmark, next_to_outgrow }
import ../draw/diagram { Diagram, draw_lost_stretch }
import ../draw/measures
import ./gauges { Gauges, gauge_areas }
import ./inspector { Inspector }

// Before a release, the stage shows how this many members would hang. They run well past its edge,
// since a float that's out of sight still holds up the stem.
const preview_size = 26

// In seconds. Every glide in the picture is long over by then.
const settling_time = 60.0

live untouched_water = Water(game.sea)

live preview: List<Member> = match game.order {
  some(order) => List.filled_by(preview_size, place => Member { kind: kind_at(order, place) })
  none => founders.map(kind => Member { kind })
}

// The camera that the latest frame was drawn with.
var latest_camera: Camera? = none

// Where the player is looking. The camera moves under a resting pointer, so that's kept as a point
// on the canvas, whose `depth` is a share of the way down.
type Gaze = away | pointer(x: F64, depth: F64) | member(place: Int)

var gaze = Gaze.away

live is_under_way = game.is_diving or game.is_replaying

fn is_near_stem(depth: F64) -> Bool {
  layout.near_stem_top_level < depth < layout.near_stem_bottom_level
}

// During a dive the lens only comes up near the stem, so a resting pointer doesn't bend the view.
live gaze_meters: F64? = match @gaze {
  :pointer(x, depth) if not @is_under_way or is_near_stem(depth) => @latest_camera?.meters_at(x)
  :member(place) => F64(place) + 0.5
  else => none
}

live inspected: Int? = member_at(@gaze_meters)

fn member_at(meters: F64?) -> Int? {
  place = try (try meters).floor().to_int()
  if 0 <= place < try game.shown_dive?.colony.meters() { place } else { none }
}

fn look_at(event: PointerEvent) { @gaze = :pointer(event.x, event.y / event.height) }

fn look_along(step: Int) {
  length = game.shown_dive?.colony.meters() else return
  place = @inspected.map(it => it + step) else 0
  @gaze = :member(place.clamp(0, length - 1))
}

pub view Stage() {
  <section class="stage">
    <canvas
      id="sea"
      role="img"
      aria-label="The colony. After a release, the left and right arrows inspect its members."
      tabindex="0"
      on.mount={await animate(element)}
      on.pointerdown={look_at(event)}
      on.pointermove={look_at(event)}
      on.pointerleave={@gaze = :away}
      on.keydown.left.prevent={look_along(-1)}
      on.keydown.right.prevent={look_along(1)}
      on.keydown.escape={@gaze = :away}
      on.blur={@gaze = :away}
    ></canvas>
    <Gauges/>
    <div aria-live={if @is_under_way { "off" } else { "polite" }}>
      if game.shown_dive is some(dive) and @inspected is some(place) {
        <Inspector colony={dive.colony} place={place}/>
      }
    </div>
  </section>
}

fn animate(canvas: HTMLCanvasElement) {
  pen = canvas.get_context("2d") else return
  var scene = Scene {}, jumps_seen = game.jumps
  var last_frame = await Window.next_frame()
  loop {
    now = await Window.next_frame()
    advance(edit scene, (now - last_frame) / 1000.0, game.jumps != jumps_seen)
    last_frame = now
    jumps_seen = game.jumps
    (width, height) = paint.fit(pen)
    camera = scene.camera(width, height)
    @latest_camera = camera
    ocean.draw_water(pen, camera, game.sea)
    match game.shown_dive {
      some(dive) => draw_dive(pen, camera, scene, dive)
      none => draw_preview(pen, camera, scene)
    }
  }
}

// The scene's own clock drives the swaying and pulsing, which are only for show. A jump sets it by
// the beat, so that a beat always has the same picture.
fn sway(edit scene: Scene, seconds: F64, has_jumped: Bool) {
  if Window.matches_media("(prefers-reduced-motion: reduce)") { return }
  if game.shown_dive is some(dive) and not dive.is_over() {
    if has_jumped { scene.seconds = F64(dive.beat) / clock.beats_per_second }
    if not game.is_playing { return }
  }

  scene.seconds += seconds
}

fn advance(edit scene: Scene, seconds: F64, has_jumped: Bool) {
  sway(edit scene, seconds, has_jumped)
  scene.aim_lens(if @inspected is none { none } else { @gaze_meters }, seconds)
  dive = game.shown_dive else {
    scene.seconds_since_break = 0.0
    scene.follow(@preview, seconds)
    scene.frame(founders.size, none, seconds)
    return
  }

  meters = dive.colony.meters()
  glide = if has_jumped { settling_time } else { seconds }
  scene.seconds_since_break = if dive.is_over() { scene.seconds_since_break + glide } else { 0.0 }
  scene.follow(dive.colony.members, glide)
  if dive.is_over() {
    scene.frame_ending(meters, glide)
  } else {
    scene.frame(meters, next_to_outgrow(meters), glide)
  }
}

fn draw_preview(pen: Pen, camera: Camera, scene: Scene) {
  drifted = scene.seconds * F64(game.sea.current) / 40.0
  ocean.draw_snow(pen, camera, drifted, scene.seconds)
  ocean.draw_layers(pen, camera)
  ocean.draw_prey(pen, camera, game.sea, @untouched_water, drifted, scene.seconds)
  draw_chain(pen, camera, scene, @preview, none, 0.0)
  measures.draw_bracket(pen, camera, "Founders", 0, founders.size)
  measures.draw_bracket(pen, camera, "Your order", founders.size, founders.size + game.beads.size)
}

fn draw_dive(pen: Pen, camera: Camera, scene: Scene, dive: Dive) {
  drifted = (F64(dive.water.drifted) + F64(dive.speed()) * game.beat_fraction) / 100.0
  ocean.draw_snow(pen, camera, drifted, scene.seconds)
  for index, landmark in Landmark.all {
    // The lens doesn't bend a landmark, which would then be out of scale.
    opacity = scene.landmark_opacities[index] * (1.0 - scene.lens_strength)
    measures.draw_landmark(pen, camera, landmark, opacity, scene.aftermath())
  }

  pen.global_alpha = 1.0 - scene.aftermath()
  ocean.draw_layers(pen, camera)
  ocean.draw_prey(pen, camera, dive.sea, dive.water, drifted, scene.seconds)
  pen.global_alpha = scene.aftermath()
  if dive.is_over() { draw_ending(pen, camera, dive) }
  pen.global_alpha = 1
  if @inspected is some(place) { measures.draw_spotlight(pen, camera, place) }
  measures.draw_ruler(pen, camera)
  draw_chain(pen, camera, scene, dive.colony.members, dive.colony.break_at, game.beat_fraction)
}

// A ship is too tall to fit between the lines of text, so it passes behind them. So does the break.
fn draw_ending(pen: Pen, camera: Camera, dive: Dive) {
  diagram = Diagram(pen, camera, dive.colony)
  areas = (diagram.labels + measures.ruler_labels(camera)).map(label => label.area(pen))
  draw_lost_stretch(pen, camera, dive.colony)
  ocean.clear_behind(pen, camera, dive.sea, areas + gauge_areas(pen.canvas))
  diagram.draw(pen, camera, dive.colony)
}
