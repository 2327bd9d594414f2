// Lettering on a tint stays sharp, and the tint keeps its tone.
import system { FakeDisk }
import ./checks { Between, Darkness, Degrees, channel_in, descreened }
import ../picture { Picture, Rect }
import ../press { add_grain, blank_page, mean, print_tint, print_type, rect, roughness, samples_in }
import ../press { square_screen }
import ../screen { Screen }

with Fs, Disk, FileInfo, FileControl = FakeDisk.new()

test "lettering over an even tint stays sharp" {
  lettering = rect(40, 90, 120, 30)
  var scan = blank_page(200, 170), type_alone = blank_page(200, 170)
  print_tint(edit scan, rect(10, 10, 180, 150), square_screen(5.0, 45.0), 0.25)
  print_type(edit scan, lettering, 3.0, press.all_letters, 1)
  print_type(edit type_alone, lettering, 3.0, press.all_letters, 1)

  (page, _) = descreened(scan)
  expect roughness(samples_in(page, rect(20, 20, 160, 60))) < 2.0

  // Every pixel of every stroke is as dark as it was. The filter alone lightens most by over 50.
  for at, tone in type_alone.samples {
    if tone == press.ink { expect page.samples[at] <= press.ink + 10 }
  }
}

// Prints what's on `artwork` over a tint, in black, or in white if the tint is a dark one.
fn shaded_box(artwork: Picture, tint: Rect, screen: Screen, darkness: F64) -> Picture {
  var scan = blank_page(artwork.width, artwork.height)
  press.print_photograph(edit scan, tint, screen, darkness, 0.0)
  color = if darkness <= 0.5 { press.ink } else { press.paper }
  for at, edit tone in scan.samples {
    inked = press.paper - Int(artwork.samples[at])
    tone = u8(tone + (color - Int(tone)) * inked / (press.paper - press.ink))
  }

  add_grain(edit scan, 1)
  scan
}

fn check_lettered_tone(spacing: F64, degrees: F64, darkness: F64, stroke: F64) {
  var artwork = blank_page(300, 300)
  print_type(edit artwork, rect(50, 130, 200, 120), stroke, press.all_letters, 1)
  scan = shaded_box(artwork, rect(10, 10, 280, 280), square_screen(spacing, degrees), darkness)

  (page, regions) = descreened(scan)
  expect regions.size == 1
  area = regions[0].area
  expect mean(samples_in(page, area)).is_near(mean(samples_in(scan, area)), 1.0)
}

test "a shaded box keeps its tone when its lettering is made sharp" {
  check_lettered_tone(7.06, 45.0, each(0.4, 0.6), 5.0)
}

test "a gray or color box keeps its tone, though its strokes are in step with its dots" {
  set_time_limit(120s)
  var artwork = blank_page(300, 300)
  print_type(edit artwork, rect(50, 130, 200, 120), 5.0, press.all_letters, 1)
  gray = shaded_box(artwork, rect(10, 10, 280, 280), square_screen(5.0, 0.0), 0.31)
  scan = each(gray, press.yellowed(gray))

  (page, regions) = descreened(scan)
  expect regions.size == 1
  for channel in 0..scan.channels {
    expect mean(channel_in(page, channel, regions[0].area))
      .is_near(mean(channel_in(scan, channel, regions[0].area)), 1.0)
  }
}

test "any shaded box keeps its tone, with lettering of any size" (
  tenths: Between<35, 80>,
  degrees: Degrees,
  darkness: Darkness,
  stroke: Between<20, 80>,  // in tenths of a pixel
) {
  set_time_limit(120s)
  check_lettered_tone(F64(tenths) / 10.0, F64(degrees), F64(darkness) / 100.0, F64(stroke) / 10.0)
}

// A shaded table, with a black rule from edge to edge between its lines of type or its letters.
// Its strokes are about a dot wide, since hairlines aren't told from the tint.
fn check_ruled_table(spacing: F64, degrees: F64, darkness: F64, is_ruled_down: Bool) {
  stroke = spacing.ceil().to_int_clamped(1, 8)
  lettering = rect(50, 100, 24 * stroke, 17 * stroke)
  rule = if is_ruled_down {
    rect(50 + 11 * stroke, 10, stroke, 280)
  } else {
    rect(10, 100 + 8 * stroke, 280, stroke)
  }

  var artwork = blank_page(300, 300)
  print_type(edit artwork, lettering, F64(stroke), press.all_letters, 1)
  var scan = shaded_box(artwork, rect(10, 10, 280, 280), square_screen(spacing, degrees), darkness)
  press.print(edit scan, rule, (_, _) => true)

  (page, _) = descreened(scan)
  bare = rect(25, 25, 50, 50)
  expect roughness(samples_in(page, bare)) < 0.15 * roughness(samples_in(scan, bare))

  // The filter alone changes strokes by over 20 levels on average. Their corners are still rounded.
  (before, after) = (samples_in(scan, lettering), samples_in(page, lettering))
  var changes = List<u8>()
  for at, tone in samples_in(artwork, lettering) {
    if tone == press.ink { changes.push(u8((Int(after[at]) - before[at]).abs())) }
  }

  expect mean(changes) < 4.0
}

test "the lettering of a shaded table stays sharp, though its rules reach the tint's edge" {
  check_ruled_table(6.0, 45.0, 0.25, is_ruled_down: false)
}

test "lettering stays sharp on dots that are measured as under 5.5 apart, and then as over" {
  check_ruled_table(5.5, 0.0, 0.17, is_ruled_down: false)
}

test "lettering stays sharp on dots that are each a cross of five pixels" {
  check_ruled_table(4.0, 0.0, each(0.28, 0.38), is_ruled_down: false)
}

test "lettering well inside any tint stays sharp, whatever it's joined to" (
  tenths: Between<35, 80>,
  degrees: Degrees,
  darkness: Darkness,
  is_ruled_down: Bool,
) {
  set_time_limit(120s)
  check_ruled_table(F64(tenths) / 10.0, F64(degrees), F64(darkness) / 100.0, is_ruled_down)
}
