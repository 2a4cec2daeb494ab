// Calls the built library as a viewer would.
#include <algorithm>
#include <atomic>
#include <chrono>
#include <cmath>
#include <cstdint>
#include <cstdio>
#include <cstdlib>
#include <cstring>
#include <thread>
#include <utility>
#include <vector>

#include "unsquash.hpp"

using namespace unsquash;

#define CHECK(condition)                                                    \
  do {                                                                      \
    if (!(condition)) {                                                     \
      std::fprintf(stderr, "%s:%d: %s\n", __FILE__, __LINE__, #condition);  \
      std::exit(1);                                                         \
    }                                                                       \
  } while (false)

static double distance(Point a, Point b) { return std::hypot(a.x - b.x, a.y - b.y, a.z - b.z); }
static Point flipped(Point p) { return {-p.x, p.y, p.z}; }
static Point sheared(Point p) { return {p.x, p.y + 0.4 * p.x, p.z + 0.3 * p.x}; }
static Point bent(Point p) { return sheared({p.x + p.y * p.y / 6000, p.y, p.z + p.x * p.y / 5000}); }

static Point living(Point p) { return p; }
static Point tall(Point p) { return {p.x, p.y, 2 * p.z}; }
static Point flattened(Point p) { return sheared({p.x, p.y, p.z / 2}); }

static Point mirror(unsquash_Plane plane, Point p) {
  Point n = plane.normal, o = plane.point;
  double twice = 2 * ((p.x - o.x) * n.x + (p.y - o.y) * n.y + (p.z - o.z) * n.z);
  return {p.x - twice * n.x, p.y - twice * n.y, p.z - twice * n.z};
}

// The i-th of some points that are spread evenly over a skull-sized ellipsoid, in millimeters.
static Point bone(size_t i, size_t count) {
  double along = 1 - (2.0 * i + 1) / count, girth = std::sqrt(1 - along * along);
  double angle = 2.399963229728653 * i;
  return {200 * girth * std::cos(angle), 500 * along, 120 * girth * std::sin(angle)};
}

template <class T> static bool same_bytes(const std::vector<T> &a, const std::vector<T> &b) {
  return a.size() == b.size() && std::memcmp(a.data(), b.data(), a.size() * sizeof(T)) == 0;
}

// Landmarks have padding, so they're compared by value.
static bool same_mark(Mark a, Mark b) {
  return a.kind == b.kind && (a.kind == unsquash_Mark_lost || distance(a.observed, b.observed) == 0);
}

static bool same_landmark(const Landmark &a, const Landmark &b) {
  if (a.kind != b.kind) return false;
  if (a.kind == unsquash_Landmark_midline) return same_mark(a.midline, b.midline);
  return same_mark(a.pair.left, b.pair.left) && same_mark(a.pair.right, b.pair.right);
}

struct Scan {
  std::vector<Point> vertices;
  std::vector<double> moved;
  std::vector<Landmark> landmarks;
  // If this is empty, the scan is restored without one.
  std::vector<Landmark> reference;

  Scan(Point distort(Point), size_t vertex_count, size_t pair_count) : moved(vertex_count, -1) {
    for (size_t i = 0; i < vertex_count; i++) vertices.push_back(distort(bone(i, vertex_count)));
    for (size_t i = 0; i < pair_count; i++) {
      Point right = bone(i, pair_count);
      right.x = std::abs(right.x) + 5;
      landmarks.push_back(pair(observed(distort(flipped(right))), observed(distort(right))));
    }
  }

  // The same scan, with the landmarks of a relative that has this shape.
  Scan with_reference(Point shape(Point)) const {
    Scan scan = *this;
    scan.reference = Scan(shape, 0, landmarks.size()).landmarks;
    return scan;
  }

  ReferenceFit restore(Sizing sizing) { return unsquash::restore(vertices, moved, landmarks, reference, sizing); }

  Fit restore() {
    return reference.empty() ? unsquash::restore(vertices, moved, landmarks) : restore(Sizing::compacted).fit;
  }

  bool is_same_as(const Scan &other) const {
    return same_bytes(vertices, other.vertices) && same_bytes(moved, other.moved) &&
           std::ranges::equal(landmarks, other.landmarks, same_landmark) &&
           std::ranges::equal(reference, other.reference, same_landmark);
  }

  // Checks that the library refuses this scan without changing it, and returns its reason.
  Refused refusal() {
    Scan before = *this;
    try {
      restore();
    } catch (const Refused &refused) {
      CHECK(is_same_as(before));
      return refused;
    }
    CHECK(!"refused");
  }
};

static void a_shear_is_undone_in_order() {
  Scan scan(sheared, 1001, 8);
  scan.landmarks.push_back(midline(observed({0, 500, 0})));
  Fit fit = scan.restore();
  for (size_t i = 0; i < 1001; i++) {
    CHECK(distance(scan.vertices[i], bone(i, 1001)) < 1e-9);
    CHECK(std::abs(scan.moved[i] - 0.5 * std::abs(bone(i, 1001).x)) < 1e-9);
  }
  CHECK(distance(fit.plane.normal, {1, 0, 0}) < 1e-12);
  CHECK(std::abs(fit.shear_degrees - 26.565051177) < 1e-6);
  CHECK(fit.evidence.pairs == 8 && fit.evidence.midline == 1);
}

static void a_lost_side_is_labeled_and_is_never_evidence() {
  Scan scan(sheared, 0, 8);
  scan.landmarks.push_back(pair(observed(sheared({-70, 10, 20})), lost()));
  scan.landmarks.push_back(Landmark{});
  for (int pass = 0; pass < 2; pass++) {
    CHECK(scan.restore().evidence.pairs == 8);
    Mark estimate = scan.landmarks[8].pair.right;
    CHECK(estimate.kind == unsquash_Mark_mirrored && distance(estimate.mirrored, {70, 10, 20}) < 1e-9);
    CHECK(scan.landmarks[9].pair.left.kind == unsquash_Mark_lost);
  }
}

static void a_refusal_changes_nothing() {
  Scan few(bent, 100, 4);
  few.landmarks.push_back(pair(observed({-70, 10, 20}), mirrored({70, 10, 20})));
  Refused refused = few.refusal();
  CHECK(refused.reason.kind == unsquash_Refusal_too_few && refused.reason.too_few.pairs == 4);
  CHECK(std::string(refused.what()).starts_with("too few landmarks: 4 whole pairs"));

  Scan flat([](Point p) { return sheared({p.x, p.y, p.z / 100}); }, 100, 8);
  CHECK(flat.refusal().reason.kind == unsquash_Refusal_nearly_coplanar);

  Scan wrung([](Point p) { return Point{p.x, p.y, p.z / 15 + p.x * p.y / 5000}; }, 100, 8);
  refused = wrung.refusal();
  CHECK(refused.reason.kind == unsquash_Refusal_flat_once_restored && refused.reason.flat_once_restored < 0.02);

  Scan mislabeled(bent, 100, 8);
  mislabeled.landmarks[6].pair = {.left = mislabeled.landmarks[6].pair.right, .right = lost()};
  refused = mislabeled.refusal();
  CHECK(refused.reason.kind == unsquash_Refusal_wrong_side && refused.reason.wrong_side == 6);

  Scan holed(bent, 100, 8);
  holed.vertices[99].y = NAN;
  unsquash_Refusal reason = holed.refusal().reason;
  CHECK(reason.kind == unsquash_Refusal_bad_vertex && reason.bad_vertex == 99);

  Scan cramped(bent, 100, 8);
  cramped.moved.pop_back();
  CHECK(cramped.refusal().reason.kind == unsquash_Refusal_sizes_differ);

  Scan swapped(bent, 100, 8);
  std::swap(swapped.landmarks[5].pair.left, swapped.landmarks[5].pair.right);
  refused = swapped.refusal();
  CHECK(refused.reason.kind == unsquash_Refusal_sides_swapped && refused.reason.sides_swapped == 5);
  CHECK(std::string(refused.what()) == "landmark 5 seems to have its left and right swapped");

  for (size_t i : {2, 3, 7}) std::swap(swapped.landmarks[i].pair.left, swapped.landmarks[i].pair.right);
  reason = swapped.refusal().reason;
  CHECK(reason.kind == unsquash_Refusal_either_swapped);
  CHECK(reason.either_swapped.first == 0 && reason.either_swapped.second == 2);
}

static void flattening_is_undone_at_either_size() {
  for (auto [sizing, size] : {std::pair{Sizing::compacted, 1.0}, {Sizing::volume_kept, std::cbrt(0.5)}}) {
    const Scan before = Scan(flattened, 1001, 8).with_reference(living);
    Scan scan = before;
    auto [fit, proportions] = scan.restore(sizing);
    CHECK(std::ranges::equal(scan.reference, before.reference, same_landmark));
    for (size_t i = 0; i < 1001; i++) {
      double in_life = distance(bone(i, 1001), bone(0, 1001));
      CHECK(std::abs(distance(scan.vertices[i], scan.vertices[0]) - size * in_life) < 1e-9);
      CHECK(std::abs(scan.moved[i] - distance(scan.vertices[i], before.vertices[i])) < 1e-9);
    }

    unsquash_Stretch stretch = proportions.stretch;
    Point factors = {stretch.across.factor, stretch.greater.factor, stretch.lesser.factor};
    CHECK(distance(factors, {size, 2 * size, size}) < 1e-12);
    CHECK(distance(stretch.greater.direction, {0, 0, 1}) < 1e-12);
    CHECK(proportions.shared.pairs == 8 && proportions.shared.midline == 0 && proportions.difference < 1e-12);
    CHECK(std::abs(fit.shear_degrees - 26.565051177) < 1e-6);
  }
}

static void a_refusal_says_whose_it_is() {
  auto is = [](const Refused &refused, unsquash_Subject subject, uint8_t kind) {
    return refused.subject == subject && refused.reason.kind == kind;
  };
  CHECK(is(Scan(bent, 100, 3).refusal(), unsquash_Subject_fossil, unsquash_Refusal_too_few));
  CHECK(is(Scan(bent, 100, 3).with_reference(living).refusal(), unsquash_Subject_fossil, unsquash_Refusal_too_few));

  const Scan sound = Scan(bent, 100, 8).with_reference(living);
  Scan scan = sound;
  scan.reference.pop_back();
  Refused refused = scan.refusal();
  CHECK(is(refused, unsquash_Subject_both, unsquash_Refusal_lengths_differ) && refused.reason.lengths_differ == 7);
  scan.reference.push_back(midline(lost()));
  refused = scan.refusal();
  CHECK(is(refused, unsquash_Subject_both, unsquash_Refusal_kinds_differ) && refused.reason.kinds_differ == 7);

  scan = sound;
  std::swap(scan.reference[5].pair.left, scan.reference[5].pair.right);
  refused = scan.refusal();
  CHECK(is(refused, unsquash_Subject_reference, unsquash_Refusal_sides_swapped) && refused.reason.sides_swapped == 5);
  CHECK(std::string(refused.what()) == "the reference is refused: landmark 5 seems to have its left and right swapped");

  scan = sound;
  for (size_t i : {0, 2, 4}) scan.landmarks[i] = scan.reference[i + 1] = pair(lost(), lost());
  refused = scan.refusal();
  CHECK(is(refused, unsquash_Subject_shared, unsquash_Refusal_too_few) && refused.reason.too_few.pairs == 2);

  scan = sound;
  scan.reference[3] = pair(observed({-90, 100, 400}), observed({90, 100, 400}));
  refused = scan.refusal();
  CHECK(is(refused, unsquash_Subject_both, unsquash_Refusal_too_different));
  CHECK(refused.reason.too_different.worst == 3 && refused.reason.too_different.fraction > 0.15);

  refused = Scan(flattened, 100, 8).with_reference(tall).refusal();
  CHECK(is(refused, unsquash_Subject_both, unsquash_Refusal_too_uneven));
  CHECK(std::abs(refused.reason.too_uneven - 0.25) < 1e-12);

  scan = Scan(living, 100, 8).with_reference([](Point p) { return Point{2 * p.x, p.y, p.z}; });
  scan.landmarks[6].pair = {.left = lost(), .right = observed({-3, 400, 0})};
  refused = scan.refusal();
  CHECK(is(refused, unsquash_Subject_stretched, unsquash_Refusal_wrong_side) && refused.reason.wrong_side == 6);
}

// A symmetric skull with three pairs and two midline points, and this share of its height.
static std::vector<Landmark> small_skull(double height = 1) {
  auto whole = [&](double x, double y, double z) {
    return pair(observed({-x, y, z * height}), observed({x, y, z * height}));
  };
  return {whole(60, -400, 100), whole(200, -300, -60), whole(50, 300, 0), midline(observed({0, 500, 0})),
          midline(observed({0, -450, 40 * height}))};
}

static void a_low_reference_is_refused_with_its_own_limit() {
  Scan scan(living, 100, 0);
  scan.landmarks = small_skull();
  scan.reference = small_skull(0.65);
  Refused refused = scan.refusal();
  CHECK(refused.subject == unsquash_Subject_shared && refused.reason.kind == unsquash_Refusal_nearly_coplanar);
  CHECK(std::abs(refused.reason.nearly_coplanar - 0.0988) <= 0.0001);
  CHECK(std::string(refused.what())
            .ends_with("they're 9.8% as thick as they're long, and it takes 10.0% in the reference"));
}

static void a_fold_is_found_at_either_end_of_a_large_mesh() {
  Scan scan(bent, 1000, 20);
  std::swap(scan.landmarks[8].pair.right, scan.landmarks[11].pair.right);
  unsquash_Refusal reason = scan.refusal().reason;
  CHECK(reason.kind == unsquash_Refusal_fold && reason.fold > 0);

  Point sound = scan.vertices[0], folded = scan.vertices[reason.fold];
  scan.vertices.assign(2'000'003, sound);
  scan.moved.assign(2'000'003, -1);
  for (int64_t at : {2'000'002, 1'000'000, 0}) {
    scan.vertices[at] = folded;
    reason = scan.refusal().reason;
    CHECK(reason.kind == unsquash_Refusal_fold && reason.fold == at);
  }
}

// The library's memory runs out once it has been given this many blocks.
static std::atomic<int64_t> blocks_left = INT64_MAX;

static std::atomic<size_t> bytes_asked_for = 0;

static bool has_room(size_t size) {
  bytes_asked_for += size;
  return blocks_left-- > 0;
}

static const unsquash_Allocator rationed = {
    .allocate = [](size_t size) { return has_room(size) ? std::malloc(size) : nullptr; },
    .allocate_zeros = [](size_t size) { return has_room(size) ? std::calloc(1, size) : nullptr; },
    .resize = [](void *block, size_t size) { return has_room(size) ? std::realloc(block, size) : nullptr; },
    .release = std::free,
};

// Restores a scan, and returns the message if it's refused.
static std::string outcome(Scan &scan) try {
  scan.restore();
  return "restored";
} catch (const Refused &refused) {
  return refused.what();
}

// Memory runs out at each block in turn, until there's enough for the usual outcome.
static void a_lack_of_memory_throws_and_changes_nothing(const Scan &before) {
  Scan expected = before, scan = before;
  std::string usual = outcome(expected);
  for (int64_t blocks = 0;; blocks++) {
    blocks_left = blocks;
    try {
      CHECK(outcome(scan) == usual && scan.is_same_as(expected) && blocks > 0);
      break;
    } catch (const std::bad_alloc &) {
      CHECK(scan.is_same_as(before));
    }
  }
  blocks_left = INT64_MAX;
}

static void memory_does_not_grow_with_the_mesh(bool has_reference) {
  auto bytes_for = [&](size_t vertex_count) {
    Scan scan(bent, vertex_count, 8);
    if (has_reference) scan.reference = Scan(flattened, 0, 8).landmarks;
    bytes_asked_for = 0;
    scan.restore();
    return bytes_asked_for.load();
  };
  size_t smaller = bytes_for(2'000'000);
  CHECK(bytes_for(8'000'000) <= smaller);
}

static void several_threads_get_the_same_answer(Scan alone) {
  std::vector<Scan> scans(4, alone);
  alone.restore();

  std::vector<std::thread> threads;
  for (Scan &scan : scans) threads.emplace_back([&scan] { scan.restore(); });
  for (std::thread &thread : threads) thread.join();
  for (Scan &scan : scans) CHECK(same_bytes(scan.vertices, alone.vertices) && same_bytes(scan.moved, alone.moved));
}

static void a_limit_on_threads_does_not_change_the_answer() {
  Scan scan(living, 50'000, 0);
  for (int i = 0; i < 50'000; i++) scan.vertices[i] = {100 * std::sin(i), i / 50.0 - 500, 50 * std::cos(i)};
  scan.landmarks = small_skull();
  scan.landmarks[3] = midline(observed({30, 500, 0}));
  Scan limited = scan;
  CHECK(std::abs(scan.restore().bend - 7.762) <= 0.0005);

  unsquash_limit_threads(1);
  limited.restore();
  unsquash_limit_threads(0);
  CHECK(limited.is_same_as(scan));
}

// The landmarks' right sides are made the last vertices, which shows that the end of the mesh is
// reached, and that a mesh follows its landmarks exactly.
static void a_large_scan_is_restored(Scan scan) {
  size_t vertex_count = scan.vertices.size(), pair_count = scan.landmarks.size();
  std::span last = std::span(scan.vertices).last(pair_count);
  for (size_t i = 0; i < pair_count; i++) last[i] = scan.landmarks[i].pair.right.observed;
  std::vector<Point> before = scan.vertices;

  auto start = std::chrono::steady_clock::now();
  unsquash_Plane plane = scan.restore().plane;
  std::chrono::duration<double> taken = std::chrono::steady_clock::now() - start;
  std::printf("%zu vertices and %zu pairs took %.2f s%s.\n", vertex_count, pair_count, taken.count(),
              scan.reference.empty() ? "" : " with a reference");

  for (size_t i = 0; i < vertex_count; i++) {
    CHECK(std::abs(scan.moved[i] - distance(scan.vertices[i], before[i])) < 1e-9);
  }
  for (size_t i = 0; i < pair_count; i++) {
    unsquash_Pair sides = scan.landmarks[i].pair;
    CHECK(distance(last[i], sides.right.observed) == 0);
    CHECK(distance(mirror(plane, sides.left.observed), sides.right.observed) < 1e-7);
  }
}

using Marking = std::vector<Landmark>;

static bool same_marking(const Marking &a, const Marking &b) { return std::ranges::equal(a, b, same_landmark); }

static Marking marking_of(Point shape(Point), size_t pair_count = 8) { return Scan(shape, 0, pair_count).landmarks; }

static void a_mean_can_be_restored_or_be_a_reference() {
  std::vector<Marking> markings(3, marking_of(flattened));
  markings[0][5].pair.right.observed.y += 3;
  markings[1][5].pair.right.observed.y -= 3;
  markings[0][2].pair.left = lost();
  markings[1][2].pair.right = mirrored({9, 9, 9});
  const std::vector<Marking> before = markings;
  Average found = average(markings);
  CHECK(std::abs(found.scatter - 3) < 1e-12 && found.worst == 5u);
  CHECK(std::ranges::equal(markings, before, same_marking));

  Average relative = average({marking_of(living), marking_of(living), marking_of(living)});
  CHECK(same_marking(relative.landmarks, marking_of(living)) && relative.scatter == 0 && !relative.worst);

  Scan scan(flattened, 100, 8);
  Fit fit = restore(scan.vertices, scan.moved, found.landmarks, relative.landmarks, Sizing::compacted).fit;
  CHECK(fit.evidence.pairs == 8);
  CHECK(std::abs(distance(scan.vertices[30], scan.vertices[0]) - distance(bone(30, 100), bone(0, 100))) < 1e-9);
  CHECK(average({Marking{}, Marking{}}).landmarks.empty());
}

static void a_refusal_names_the_marking_and_the_position() {
  auto reason_for = [](const std::vector<Marking> &markings) {
    try {
      average(markings);
    } catch (const Refused &refused) {
      CHECK(refused.subject == unsquash_Subject_markings);
      return refused.reason;
    }
    CHECK(!"refused");
  };
  auto is = [](unsquash_Entry entry, int64_t marking, int64_t landmark) {
    return entry.marking == marking && entry.landmark == landmark;
  };
  CHECK(reason_for({}).kind == unsquash_Refusal_no_markings);

  const Marking sound = marking_of(bent);
  Marking odd = sound;
  odd.pop_back();
  unsquash_Refusal reason = reason_for({sound, sound, odd});
  CHECK(reason.kind == unsquash_Refusal_marking_length && is(reason.marking_length, 2, 7));

  odd[4] = midline(lost());
  reason = reason_for({sound, odd});
  CHECK(reason.kind == unsquash_Refusal_marking_kind && is(reason.marking_kind, 1, 4));

  odd[3].pair.left.observed.y = NAN;
  reason = reason_for({sound, odd});
  CHECK(reason.kind == unsquash_Refusal_marking_coordinate && is(reason.marking_coordinate, 1, 3));

  std::vector<Marking> halves(2, sound);
  halves[0][6].pair.left = halves[1][6].pair.right = lost();
  reason = reason_for(halves);
  CHECK(reason.kind == unsquash_Refusal_split_pair && reason.split_pair == 6);
}

// The message of the std::logic_error that a call throws.
template <class Call> static std::string complaint_from(Call call) {
  try {
    call();
  } catch (const std::logic_error &error) {
    return error.what();
  }
  CHECK(!"thrown");
}

static void overlapping_spans_throw_and_change_nothing() {
  Scan scan = Scan(bent, 100, 8).with_reference(living), before = scan;
  complaint_from([&] { restore(scan.vertices, {&scan.vertices[50].x, 100}, scan.landmarks); });
  complaint_from([&] { restore(scan.vertices, scan.moved, scan.landmarks, scan.landmarks, Sizing::compacted); });
  CHECK(scan.is_same_as(before));
}

static void an_invalid_kind_or_sizing_changes_nothing() {
  Scan scan = Scan(bent, 100, 8).with_reference(living), before = scan;
  auto while_invalid = [](uint8_t &kind, auto call) {
    uint8_t valid = std::exchange(kind, 7);
    CHECK(complaint_from(call).ends_with("an invalid kind: 7"));
    CHECK(std::exchange(kind, valid) == 7);
  };

  auto without_reference = [&] { restore(scan.vertices, scan.moved, scan.landmarks); };
  while_invalid(scan.landmarks[2].kind, without_reference);
  while_invalid(scan.landmarks[2].pair.left.kind, without_reference);
  while_invalid(scan.reference[2].pair.left.kind, [&] { scan.restore(); });
  complaint_from([&] { scan.restore(Sizing(2)); });
  CHECK(scan.is_same_as(before));
}

// Every byte that the library would reject is explained, in each list of each call.
static void every_invalid_byte_is_explained() {
  Marking sound = marking_of(living);
  sound.push_back(midline(observed({0, 500, 0})));
  auto check = [&](const Marking &corrupt, const std::string &at, const std::string &fault) {
    auto restoring = [](Marking landmarks, const Marking &reference) {
      return complaint_from([&] { restore({}, {}, landmarks, reference, Sizing::compacted); });
    };
    Marking alone = corrupt;
    CHECK(complaint_from([&] { restore({}, {}, alone); }) == at + fault);
    CHECK(restoring(corrupt, sound) == at + fault);
    CHECK(restoring(sound, corrupt) == at + " of the reference" + fault);
    CHECK(complaint_from([&] { average({corrupt}); }) == at + " of marking 0" + fault);
    CHECK(complaint_from([&] { average({sound, corrupt}); }) == at + " of marking 1" + fault);
  };

  for (int byte = 2; byte < 256; byte++) {
    std::string value = std::to_string(byte);
    for (size_t at = 0; at < sound.size(); at++) {
      std::string name = "landmark " + std::to_string(at);
      Marking corrupt = sound;
      corrupt[at].kind = byte;
      check(corrupt, name, " has an invalid kind: " + value);
      if (byte == unsquash_Mark_mirrored) continue;

      Mark bad = {.kind = uint8_t(byte), .observed = {}};
      for (Landmark landmark : {pair(bad, lost()), pair(mirrored({}), bad), midline(bad)}) {
        corrupt[at] = landmark;
        check(corrupt, name, " has a mark with an invalid kind: " + value);
      }
    }
    Marking landmarks = sound;
    CHECK(complaint_from([&] { restore({}, {}, landmarks, sound, Sizing(byte)); }) == "the sizing is invalid: " + value);
  }

  // A midline point has no right side, so what's in its place doesn't matter.
  sound.back().pair.right.kind = 7;
  CHECK(average({sound}).scatter == 0 && restore({}, {}, sound).evidence.midline == 1);
}

static void averaging_throws_if_memory_runs_out() {
  const std::vector<Marking> markings = {marking_of(bent), marking_of(sheared)};
  Marking expected = average(markings).landmarks;
  for (int64_t blocks = 0;; blocks++) {
    blocks_left = blocks;
    try {
      CHECK(same_marking(average(markings).landmarks, expected) && blocks > 0);
      break;
    } catch (const std::bad_alloc &) {
    }
  }
  blocks_left = INT64_MAX;
}

static void several_threads_can_average_the_same_markings(size_t marking_count, size_t pair_count) {
  const std::vector<Marking> markings(marking_count, marking_of(bent, pair_count));
  auto start = std::chrono::steady_clock::now();
  std::vector<std::thread> threads;
  for (int i = 0; i < 4; i++) {
    threads.emplace_back([&] { CHECK(same_marking(average(markings).landmarks, markings[0])); });
  }
  for (std::thread &thread : threads) thread.join();
  std::chrono::duration<double> taken = std::chrono::steady_clock::now() - start;
  std::printf("%zu markings of %zu pairs took %.2f s.\n", marking_count, pair_count, taken.count());
}

int main() {
  unsquash_use_allocator(&rationed);
  a_shear_is_undone_in_order();
  a_lost_side_is_labeled_and_is_never_evidence();
  a_refusal_changes_nothing();
  flattening_is_undone_at_either_size();
  a_refusal_says_whose_it_is();
  a_low_reference_is_refused_with_its_own_limit();
  a_fold_is_found_at_either_end_of_a_large_mesh();
  a_lack_of_memory_throws_and_changes_nothing(Scan(bent, 20'000, 40));
  a_lack_of_memory_throws_and_changes_nothing(Scan(bent, 100, 3));
  a_lack_of_memory_throws_and_changes_nothing(Scan(flattened, 20'000, 40).with_reference(living));
  a_lack_of_memory_throws_and_changes_nothing(Scan(flattened, 100, 8).with_reference(tall));
  memory_does_not_grow_with_the_mesh(false);
  memory_does_not_grow_with_the_mesh(true);
  several_threads_get_the_same_answer(Scan(bent, 50'000, 20));
  several_threads_get_the_same_answer(Scan(bent, 50'000, 20).with_reference(flattened));
  a_limit_on_threads_does_not_change_the_answer();
  a_large_scan_is_restored(Scan(bent, 10'000'003, 100));
  a_large_scan_is_restored(Scan(bent, 10'000'003, 100).with_reference(flattened));
  a_large_scan_is_restored(Scan(bent, 100'000, 1'500));
  a_mean_can_be_restored_or_be_a_reference();
  a_refusal_names_the_marking_and_the_position();
  overlapping_spans_throw_and_change_nothing();
  an_invalid_kind_or_sizing_changes_nothing();
  every_invalid_byte_is_explained();
  averaging_throws_if_memory_runs_out();
  several_threads_can_average_the_same_markings(3, 100'000);
  several_threads_can_average_the_same_markings(100'000, 8);
  std::puts("The C++ tests passed.");
}
