// The library for C++20: spans in place of pointers, and exceptions in place of tagged results.
// The types' fields are documented in the generated header, unsquash.h.
#pragma once

#include <new>
#include <optional>
#include <span>
#include <stdexcept>
#include <string>
#include <vector>

// Otherwise the C types have hidden visibility, and GCC warns about each class that holds one.
#ifndef STET_HIDES_NOTHING
#define STET_HIDES_NOTHING
#endif
#include "unsquash.h"

namespace unsquash {

using Point = unsquash_Vec3F64;
using Mark = unsquash_Mark;
using Landmark = unsquash_Landmark;
using Fit = unsquash_Fit;
using ReferenceFit = unsquash_ReferenceFit;

// How a stretch is sized: so that its least factor is 1, or so that its factors' product is.
enum class Sizing : unsquash_Sizing {
  compacted = unsquash_Sizing_compacted,
  volume_kept = unsquash_Sizing_volume_kept,
};

inline Mark lost() { return {.kind = unsquash_Mark_lost, .observed = {}}; }
inline Mark observed(Point at) { return {.kind = unsquash_Mark_observed, .observed = at}; }
inline Mark mirrored(Point at) { return {.kind = unsquash_Mark_mirrored, .mirrored = at}; }

inline Landmark pair(Mark left, Mark right) {
  return {.kind = unsquash_Landmark_pair, .pair = {.left = left, .right = right}};
}

inline Landmark midline(Mark mark) { return {.kind = unsquash_Landmark_midline, .midline = mark}; }

// The library declined the job, and changed nothing. what() says why in English.
struct Refused : std::runtime_error {
  Refused(unsquash_Refusal why, const std::string &message, unsquash_Subject whose = unsquash_Subject_fossil)
      : runtime_error(message), reason(why), subject(whose) {}
  unsquash_Refusal reason;
  // What the reason is about. From `restore` without a reference, it's always the fossil.
  unsquash_Subject subject;
};

namespace detail {

// Holds the memory of the calls that are made through it, including their results.
class Heap {
 public:
  Heap() = default;
  Heap(const Heap &) = delete;
  ~Heap() { unsquash_free_heap(&heap); }

  // Without unsquash_TRY, a bad argument or a lack of memory would abort the whole viewer.
  template <class Call> auto attempt(Call call) {
    decltype(call()) result{};
    unsquash_TryStatus status = unsquash_TRY(&heap, result = call());
    if (status == unsquash_OUT_OF_MEMORY) throw std::bad_alloc();
    if (status != unsquash_RETURNED) throw std::logic_error(unsquash_stopped());
    return result;
  }

 private:
  unsquash_Heap heap{};
};

inline Refused refused(Heap &heap, const unsquash_Fault &fault) {
  unsquash_Text message = heap.attempt([&] { return unsquash_explain_fault(&fault); });
  return {fault.reason, {message.data, message.size}, fault.subject};
}

// The library would stop at an invalid kind too, but without saying what's wrong or where.
inline void check_kinds(std::span<const Landmark> landmarks, const std::string &whose = "") {
  for (size_t at = 0; at < landmarks.size(); at++) {
    auto complaint = [&](const char *has, int kind) {
      return std::logic_error("landmark " + std::to_string(at) + whose + has +
                              " an invalid kind: " + std::to_string(kind));
    };
    auto check = [&](const Mark &mark) {
      if (mark.kind > unsquash_Mark_mirrored) throw complaint(" has a mark with", mark.kind);
    };

    const Landmark &landmark = landmarks[at];
    if (landmark.kind == unsquash_Landmark_pair) {
      check(landmark.pair.left);
      check(landmark.pair.right);
    } else if (landmark.kind == unsquash_Landmark_midline) {
      check(landmark.midline);
    } else {
      throw complaint(" has", landmark.kind);
    }
  }
}

}  // namespace detail

// Restores the vertices and the landmarks in place, and writes how far each vertex went to `moved`,
// which has to be as long as `vertices`. Throws Refused if it can't, std::logic_error if the spans
// overlap or a landmark's `kind` is invalid, and std::bad_alloc if memory runs out.
inline Fit restore(std::span<Point> vertices, std::span<double> moved, std::span<Landmark> landmarks) {
  detail::check_kinds(landmarks);
  detail::Heap heap;
  unsquash_FitOrRefusal result = heap.attempt([&] {
    return unsquash_restore({vertices.data(), vertices.size()}, {moved.data(), moved.size()},
                            {landmarks.data(), landmarks.size()});
  });
  if (result.kind == unsquash_FitOrRefusal_ok) return result.ok;
  throw detail::refused(heap,
                        {.subject = unsquash_Subject_fossil, .reason = result.failed, .is_low_in_reference = false});
}

// The same, and then stretches the skull to the proportions of `reference`, which has the same
// anatomical point at each position as `landmarks`, and mustn't overlap the other spans.
inline ReferenceFit restore(std::span<Point> vertices, std::span<double> moved, std::span<Landmark> landmarks,
                            std::span<const Landmark> reference, Sizing sizing) {
  detail::check_kinds(landmarks);
  detail::check_kinds(reference, " of the reference");
  if (sizing != Sizing::compacted && sizing != Sizing::volume_kept) {
    throw std::logic_error("the sizing is invalid: " + std::to_string(int(sizing)));
  }

  detail::Heap heap;
  unsquash_ReferenceFitOrFault result = heap.attempt([&] {
    return unsquash_restore_with_reference({vertices.data(), vertices.size()}, {moved.data(), moved.size()},
                                           {landmarks.data(), landmarks.size()},
                                           {reference.data(), reference.size()}, unsquash_Sizing(sizing));
  });
  if (result.kind == unsquash_ReferenceFitOrFault_ok) return result.ok;
  throw detail::refused(heap, result.failed);
}

// The mean of several markings of one skull.
struct Average {
  // Each point is observed at the mean of the places where it was marked, or else it's lost.
  std::vector<Landmark> landmarks;
  // The greatest distance from a marked place to its mean.
  double scatter;
  // The position of the first landmark that has that scatter, unless it's 0.
  std::optional<size_t> worst;
};

// Averages markings that have the same anatomical point at each position. Only what's observed counts
// as marked, and nothing is aligned first. It throws as `restore` does.
inline Average average(const std::vector<std::vector<Landmark>> &markings) {
  for (size_t i = 0; i < markings.size(); i++) detail::check_kinds(markings[i], " of marking " + std::to_string(i));

  // A list with no capacity stays the caller's, and this call only reads it.
  std::vector<unsquash_LandmarkList> lists;
  for (const auto &marking : markings) lists.push_back({const_cast<Landmark *>(marking.data()), marking.size(), 0});

  detail::Heap heap;
  unsquash_AverageOrFault result = heap.attempt([&] { return unsquash_average({lists.data(), lists.size()}); });
  if (result.kind != unsquash_AverageOrFault_ok) throw detail::refused(heap, result.failed);

  auto [mean, scatter, worst] = result.ok;
  return {.landmarks = {mean.data, mean.data + mean.size},
          .scatter = scatter,
          .worst = worst.is_some ? std::optional<size_t>(worst.value) : std::nullopt};
}

}  // namespace unsquash
