// Whole inspections of road in the bends of a stream, and between its branches.
import ./client { one_leg, permit }
import ./geo { Point }
import ./model
import ./places { Extreme, ShareIndex, extreme_share, origin }
import ./shape

// These are 26.5 m to each side of the equator.
const north_arm = "0.00024,11.001 0.00024,11.009"
const south_arm = "-0.00024,11.009 -0.00024,11.001"
const bend: Text = "{north_arm} {south_arm}"

const all_uncertain: List<Text> = ["stretch start=0 meters=668 land=buffer:S verdict=uncertain"]

test "road in a bend or between branches is as deep as the buffer's boundary is far" {
  stream: Text = "stream S 30 {north_arm} {each("", "/")} {south_arm}"
  expect one_leg([permit, stream], "0,11.002", "0,11.008", each(5, 56))
    == ["stretch start=0 meters=668 land=buffer:S verdict=violation breach=buffer:S"]
  expect one_leg([permit, stream], "0,11.002", "0,11.008", 57) == all_uncertain
}

test "separate streams are judged each by itself" {
  streams: List<Text> = [permit, "stream S 30 {north_arm}", "stream T 30 {south_arm}"]
  expect one_leg(streams, "0,11.002", "0,11.008") == all_uncertain
}

test "a strip between a bend's arms is outside the buffer" {
  expect one_leg([permit, "stream S 26 {bend}"], "0.00003,11.002", "0.00003,11.008")
    == all_uncertain
}

test "road that leaves by a buffer's inner corner is judged by its distance from that corner" {
  expect one_leg(
    [permit, "stream S 30 0.002,11.005 0,11.005 0,11.007"],
    "0,11.005",
    "0.001,11.006",
    20,
  )
    == [
      "stretch start=0 meters=22 land=buffer:S verdict=violation breach=buffer:S",
      "stretch start=22 meters=21 land=buffer:S verdict=uncertain",
      "stretch start=43 meters=114 land=permit:A verdict=allowed",
    ]
}

test "road that crosses a buffer outside the permit is in breach of it only there" {
  expect one_leg([permit, "stream S 30 0,11.009 0,11.011"], "-0.003,11.01002", "0.003,11.01002")
    == [
      "stretch start=0 meters=302 land=outside verdict=uncertain",
      "stretch start=302 meters=5 land=buffer:S verdict=uncertain",
      "stretch start=307 meters=50 land=buffer:S verdict=violation breach=buffer:S",
      "stretch start=357 meters=5 land=buffer:S verdict=uncertain",
      "stretch start=362 meters=301 land=outside verdict=uncertain",
    ]
}

test "a breach of protected land still comes first" {
  zones: List<Text> = [permit, "stream S 30 {bend}", "protected P -1,10 -1,12 1,12 1,10"]
  expect one_leg(zones, "0,11.002", "0,11.008")
    == ["stretch start=0 meters=668 land=protected:P verdict=violation breach=protected:P"]
}

test "arms whose buffers just touch leave no land between them, but a millimeter more does" {
  to_arm = model.distance(origin, Point { ..origin, latitude: 0.00024 })
  road = ("0.00001,11.002", "0.00001,11.008")
  expect one_leg([permit, "stream S {to_arm} {bend}"], road.0, road.1)
    == ["stretch start=0 meters=668 land=buffer:S verdict=violation breach=buffer:S"]
  expect one_leg([permit, "stream S {to_arm - 0.0005} {bend}"], road.0, road.1) == all_uncertain
}

test "a part of a stream that's given twice still has its boundary" {
  twice: Text = "stream S 30 {north_arm} {each("/ {north_arm}", "0.00024,11.009 0.00024,11.001")}"
  expect one_leg([permit, twice], "0,11.002", "0,11.008") == all_uncertain
}

test "a buffer anywhere on Earth is traced without a panic" (
  course: List<Extreme>,
  from: Extreme,
  heading: ShareIndex,
) {
  points = ([from, from] + course).map(place => place.point())
  to = Point {
    latitude: points[0].latitude * 0.999,
    longitude: points[0].longitude + extreme_share(heading),
  }

  leg = geo.leg_between(points[0], to) else return
  stream = shape.of_lines([points])
  width = each(1e-300, 30.0, 10_000.0)
  _ = deep_parts(stream, width, leg, stream.near(leg, width), each(0.001, 10_000.0))
}
