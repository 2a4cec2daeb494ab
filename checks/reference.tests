import random
import vectors { vec3 }
import ../landmarks { Mark }
import ../refusals { Clash }
import ../samples {
  Pose, base, base_with, bent, distorted, living_skull, lost_pair, marked, on_midline, pair_of,
  plain_thickness, scaled, slab, small_skull, swapped, whole_pair,
}

fn lent(landmarks: [Landmark], reference: [Landmark], sizing: Sizing = :compacted) -> Proportions {
  warp = trusted_warp(landmarks) catch _ { panic("the fossil is refused alone") }
  trusted_proportions(warp, landmarks, reference, sizing)
}

// ---- The lists, and the reference alone ----

test "lists that don't match are refused, at the first position where they don't" {
  expect lent(base(), []) fails Fault { subject: :both, reason: :lengths_differ(0), .. }
  expect lent(base(), base()[..4]) fails Fault { subject: :both, reason: :lengths_differ(4), .. }
  expect lent(base(), base() + [lost_pair]) fails Fault { reason: :lengths_differ(5), .. }
  expect lent(base(), base()[1..]) fails Fault { subject: :both, reason: :lengths_differ(2), .. }

  expect lent(base(), base().reversed()) fails Fault {
    subject: :both,
    reason: :kinds_differ(0),
    ..,
  }

  expect lent(base(), base_with(4, lost_pair)) fails Fault { reason: :kinds_differ(4), .. }
  expect lent(base() + [lost_pair], base() + [:midline(:lost)]) fails fault
    and "{fault}" == "landmark 5 is a pair in one skull and a midline point in the other"
}

test "a reference is refused for whatever it would be alone, even where it isn't shared" {
  (extra, reason) = each(
    (pair_of(:lost, :observed(vec3(F64.nan(), 0.0, 0.0))), Refusal.bad_landmark(5)),
    (base()[1], Refusal.coincident(Clash { first: 1, second: 5 })),
    (whole_pair(vec3(-40.0, 400.0, 10.0)), Refusal.sides_swapped(5)),
    (pair_of(:lost, :observed(vec3(-40.0, 400.0, 10.0))), Refusal.wrong_side(5)),
  )
  expect lent(base() + [lost_pair], base() + [extra]) fails fault
    and fault == Fault { subject: :reference, reason }
}

test "a reference's swap is the reference's" {
  expect lent(base(), marked(swapped(small_skull(), [1]))) fails fault
    and fault == Fault { subject: :reference, reason: :sides_swapped(1) }
    and "{fault}" == "the reference is refused: landmark 1 seems to have its left and right swapped"
}

// ---- Too few shared landmarks ----

test "too few may be shared, and an estimate doesn't make up the number" {
  unseen = Landmark.midline(each(Mark.lost, Mark.mirrored(vec3(0.0, 500.0, 0.0))))
  more = [on_midline(100.0, 90.0)]
  expect lent(base_with(3, unseen) + more, base_with(4, unseen) + more) fails fault
    and fault == Fault { subject: :shared, reason: :too_few(Counts { pairs: 3, midline: 1 }) }
    and "{fault}".starts_with("the landmarks that the two skulls share are refused: too few")
  expect lent(base_with(3, unseen) + more, base_with(3, unseen) + more).shared
    == Counts { pairs: 3, midline: 2 }
}

test "skulls that have five landmarks each, and share four, are refused" {
  more = [whole_pair(vec3(90.0, 100.0, 70.0))]
  (fossil, reference) = (base_with(3, :midline(:lost)) + more, base_with(4, :midline(:lost)) + more)
  _ = trusted_warp(fossil)
  _ = trusted_warp(reference)
  expect lent(fossil, reference) fails fault
    and fault == Fault { subject: :shared, reason: :too_few(Counts { pairs: 4, midline: 0 }) }
}

test "it takes two shared pairs, however many midline points there are" {
  more = [on_midline(100.0, 90.0), on_midline(-100.0, -80.0)]
  expect lent(base_with(0, lost_pair) + more, base_with(1, lost_pair) + more) fails Fault {
    subject: :shared,
    reason: :too_few(Counts { pairs: 1, midline: 4 }),
    ..,
  }

  _ = lent(base_with(0, lost_pair) + more, base() + more)
}

// ---- Low shared landmarks ----

test "shared landmarks are refused under 2% thick in the symmetric fossil, or 10% in the reference" {
  // Each skull has a landmark of its own that makes it thick enough alone.
  ours = [on_midline(0.0, 200.0), Landmark.midline(:lost)]
  theirs = ours.reversed()
  tilt = each(0.0, 6.0)
  (fossil, reference, thickness, is_theirs) = each(
    (19.9, 130.0, 0.0199, false),
    (30.0, 19.9, 0.0199, true),
    (130.0, 99.9, 0.0999, true),
    (19.0, 18.0, 0.019, false),
  )
  expect lent(
    marked(slab(fossil, tilt)) + ours,
    marked(slab(reference, tilt)) + theirs,
  ) fails Fault { subject: :shared, reason: :nearly_coplanar(found), is_low_in_reference }
    and found.is_near(thickness, 1e-9)
    and is_low_in_reference == is_theirs

  _ = lent(marked(slab(100.1, tilt)) + ours, marked(slab(100.1, tilt)) + theirs)

  // A fossil that's just thick enough gets past this, to be refused for its stretch.
  expect lent(marked(slab(20.1, tilt)) + ours, marked(slab(100.1, tilt)) + theirs) fails Fault {
    reason: :too_uneven(_),
    ..,
  }
}

test "what's shared is refused just if the plain measure is under its own skull's limit" (
  seed: u16,
) {
  var rng = random.new(seed)
  skull = living_skull(seed)
  (ours, theirs) =
    (scaled(skull, 1.0, 1.0, 0.3 * rng.float()), scaled(skull, 1.0, 1.0, rng.float()))

  // Each skull has a landmark of its own that makes it thick enough alone.
  own = [on_midline(0.0, 300.0), Landmark.midline(:lost)]
  (fossil, reference) = (marked(ours) + own, marked(theirs) + own.reversed())
  (in_fossil, in_reference) = (plain_thickness(ours.points()), plain_thickness(theirs.points()))
  if in_fossil >= 0.02 and in_reference >= 0.1 {
    expect not (lent(fossil, reference) fails Fault { subject: :shared, .. })
    return
  }

  (thickness, limit) = if in_fossil < 0.02 { (in_fossil, "2.0%") } else { (in_reference, "10.0%") }
  expect lent(fossil, reference) fails fault
    and fault is Fault { subject: :shared, reason: :nearly_coplanar(found), .. }
    and found.is_near(thickness, 1e-6)
    and "{fault}".contains("it takes {limit}")
}

// ---- The difference ----

test "a difference over 15% is refused, with the landmark that's missed by the most" {
  expect lent(base(), base_with(3, on_midline(100.0, 0.0))) fails fault
    and fault is Fault { subject: :both, reason: :too_different(Difference { worst: 3, .. }), .. }
    and "{fault}"
      == "the skulls differ by more than a stretch can explain: the difference is 31.9% of the "
        + "reference's radius, which is over 15.0%, and it's greatest at landmark 3"
  expect lent(base(), base_with(3, on_midline(300.0, 0.0))).difference.is_near(0.148, 0.0005)
}

test "a difference that's just over the limit is shown as over it" {
  expect lent(base(), base_with(3, on_midline(297.3, 0.0))) fails fault
    and "{fault}"
      == "the skulls differ by more than a stretch can explain: the difference is 15.1% of the "
        + "reference's radius, which is over 15.0%, and it's greatest at landmark 3"
}

test "the difference may be 15%, and no more" {
  // This closes in on the place at which the answer changes.
  var refused = 100.0, accepted = 300.0
  for _ in 0..40 {
    y = (refused + accepted) / 2.0
    is_refused = lent(base(), base_with(3, on_midline(y, 0.0))) fails _
    if is_refused { refused = y } else { accepted = y }
  }

  expect 0.149999 < lent(base(), base_with(3, on_midline(accepted, 0.0))).difference <= 0.15
}

test "the worst landmark's position counts those that aren't shared" {
  expect lent(
    [lost_pair] + base(),
    [lost_pair] + base_with(3, on_midline(100.0, 0.0)),
  ) fails Fault { reason: :too_different(Difference { worst: 4, .. }), .. }
}

// ---- An uneven stretch ----

test "a least factor under 30% of the greatest is refused" {
  _ = lent(base(z: 0.31), base())
  expect lent(base(z: 0.2955), base()) fails fault
    and fault is Fault { subject: :both, reason: :too_uneven(_), .. }
    and "{fault}"
      == "the stretch would be too uneven: its least factor is 29.5% of its greatest, and it takes "
        + "30.0%"
}

test "the limit on evenness holds in any direction, for either skull, and at either size" {
  axis = each(vec3(1.0, 0.0, 0.0), vec3(0.0, 1.0, 0.0), vec3(0.0, 0.0, 1.0))
  (sizing, is_fossil) = (each(Sizing.all), each(true, false))
  for share in [0.29999, 0.30001] {
    factors = axis * (share - 1.0) + 1.0

    // It's wide and tall enough to be a reference, whichever way it's flattened.
    (whole, flat) = (base(3.0, 1.0, 6.0), base(3.0 * factors.x, factors.y, 6.0 * factors.z))
    (fossil, reference) = if is_fossil { (flat, whole) } else { (whole, flat) }
    if share < 0.3 {
      expect lent(fossil, reference, sizing) fails Fault { reason: :too_uneven(found), .. }
        and found.is_near(share, 1e-9)
    } else {
      _ = lent(fossil, reference, sizing)
    }
  }
}

// ---- The stretched result ----

test "a surviving half may be stretched across the plane by 1% of the radius as given" {
  // That radius is 373.0, and the stretched skull's is 384.3.
  for across in [1.864, 1.866] {
    landmarks = base(x: 0.5) + [pair_of(:lost, :observed(vec3(-across, 400.0, 0.0)))]
    if across < 1.865 {
      _ = lent(landmarks, base() + [lost_pair])
    } else {
      expect lent(landmarks, base() + [lost_pair]) fails fault
        and fault == Fault { subject: :stretched, reason: :wrong_side(5) }
        and "{fault}".starts_with("the stretched result is refused: the only observed side")
    }
  }
}

test "a result that the stretch makes flat is refused" {
  // Only the fossil has the two landmarks that make it far longer than what's shared.
  far = [on_midline(8000.0, 0.0), on_midline(-8000.0, 0.0)]
  unseen = [Landmark.midline(:lost), Landmark.midline(:lost)]
  expect lent(marked(slab(240.0)) + far, marked(slab(120.0)) + unseen) fails Fault {
    subject: :stretched,
    reason: :flat_once_restored(found),
    ..,
  } and found.is_near((8.0 * 60.0 * 60.0 / 1.3e8).sqrt(), 1e-9)
}

test "a result whose rounding the stretch makes too much of is refused" {
  var refused = 0
  for seed in 0..200 {
    pose = Pose.new(u32(seed))
    skull = living_skull(u32(seed))
    far = marked(distorted(skull, point => pose.turn(bent(point) * vec3(0.4, 1.0, 0.4)) + 1e14))
    if trusted_warp(far) fails _ { continue }
    if lent(far, marked(skull)) fails Fault { subject: :stretched, reason: :imprecise, .. } {
      refused += 1
    }
  }

  expect refused > 0
}

// ---- Which fault is named ----

test "the lists come first, then the reference, what's shared, the difference and the stretch" {
  flat = base(z: 0.2)
  backward = marked(swapped(small_skull(), [1]))
  expect lent(flat + [lost_pair], backward + [:midline(:lost)]) fails Fault { subject: :both, .. }

  unseen = Landmark.midline(:lost)
  fossil = flat[..4] + [unseen, on_midline(100.0, 18.0)]
  more = [on_midline(100.0, 90.0)]
  expect lent(fossil, backward[..3] + [unseen, backward[4]] + more) fails Fault {
    subject: :reference,
    reason: :sides_swapped(_),
    ..,
  }

  expect lent(fossil, base_with(3, unseen) + more) fails Fault { subject: :shared, .. }
  expect lent(flat, base_with(3, on_midline(100.0, 0.0))) fails Fault {
    reason: :too_different(_),
    ..,
  }

  half = pair_of(:lost, :observed(vec3(-3.0, 400.0, 0.0)))
  expect lent(base(x: 0.2) + [half], base() + [lost_pair]) fails Fault {
    reason: :too_uneven(_),
    ..,
  }
}
