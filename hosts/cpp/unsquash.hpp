// The library for C++20: spans in place of pointers, and exceptions in place of tagged results.
// The types' fields are documented in the generated header, unsquash.h.
#pragma once

#include <new>
#include <span>
#include <stdexcept>
#include <string>

// Otherwise the C types have hidden visibility, and GCC warns about each class that holds one.
#ifndef STET_HIDES_NOTHING
#define STET_HIDES_NOTHING
#endif
#include "unsquash.h"

namespace unsquash {

using Point = unsquash_Vec3F64;
using Mark = unsquash_Mark;
using Landmark = unsquash_Landmark;
using Fit = unsquash_Fit;

inline Mark lost() { return {.kind = unsquash_Mark_lost, .observed = {}}; }
inline Mark observed(Point at) { return {.kind = unsquash_Mark_observed, .observed = at}; }
inline Mark mirrored(Point at) { return {.kind = unsquash_Mark_mirrored, .mirrored = at}; }

inline Landmark pair(Mark left, Mark right) {
  return {.kind = unsquash_Landmark_pair, .pair = {.left = left, .right = right}};
}

inline Landmark midline(Mark mark) { return {.kind = unsquash_Landmark_midline, .midline = mark}; }

// The library declined the job, and changed nothing. what() says why in English.
struct Refused : std::runtime_error {
  Refused(unsquash_Refusal why, const std::string &message) : runtime_error(message), reason(why) {}
  unsquash_Refusal reason;
};

namespace detail {

inline std::string explain(const unsquash_Refusal &refusal) {
  struct Owned {
    unsquash_Text text;
    ~Owned() { unsquash_drop_Text(&text); }
  } owned{unsquash_explain(&refusal)};
  return {owned.text.data, owned.text.size};
}

// Without unsquash_TRY, a bad argument or a lack of memory would abort the whole viewer.
template <class Call> Fit fit_or_throw(Call call) {
  unsquash_Heap heap{};
  unsquash_FitOrRefusal result{};
  unsquash_TryStatus status = unsquash_TRY(&heap, result = call());
  unsquash_free_heap(&heap);

  if (status == unsquash_OUT_OF_MEMORY) throw std::bad_alloc();
  if (status != unsquash_RETURNED) throw std::logic_error(unsquash_stopped());
  if (result.kind == unsquash_FitOrRefusal_ok) return result.ok;
  throw Refused(result.failed, explain(result.failed));
}

}  // namespace detail

// Restores the vertices and the landmarks in place, and writes how far each vertex went to `moved`,
// which has to be as long as `vertices`. Throws Refused if it can't, and std::logic_error if the
// spans overlap or a landmark's `kind` is invalid.
inline Fit restore(std::span<Point> vertices, std::span<double> moved, std::span<Landmark> landmarks) {
  return detail::fit_or_throw([&] {
    return unsquash_restore({vertices.data(), vertices.size()}, {moved.data(), moved.size()},
                            {landmarks.data(), landmarks.size()});
  });
}

}  // namespace unsquash
