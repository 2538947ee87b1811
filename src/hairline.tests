// Whole inspections of outlines whose edges run together, but not exactly.
import ./replay { answer, fix_at, outline_of }

// The hole's east edge is at this longitude, and the permit's is at 11.01.
fn holed_permit(east: Str) -> Text {
  "permit A -0.01,11 -0.01,11.01 -0.005,11.01 0.005,11.01 0.01,11.01 0.01,11"
    + " / -0.005,11.005 -0.005,{east} 0.005,{east} 0.005,11.005"
}

fn walk_north(zone: Text, longitude: Str) -> List<Text> {
  outline_of(answer([
    zone,
    fix_at(0, "-0.003,{longitude} 5"),
    fix_at(250, "0.003,{longitude} 5"),
    "end",
  ]))
}

test "a hairline between a hole and its permit's edge is no land, but a strip is" {
  hairline = holed_permit(each("11.009999999", "11.009999999999998"))
  expect walk_north(hairline, each("11.01002", "11.01"))
    == ["stretch start=0 meters=663 land=outside verdict=violation breach=outside"]
  expect walk_north(holed_permit("11.00999"), "11.01002")
    == ["stretch start=0 meters=663 land=outside verdict=uncertain"]
}
