// A small caller, which restores a Wavefront OBJ mesh.
//
//     restore_obj MESH.obj LANDMARKS.txt OUT [REFERENCE.txt compacted|volume-kept] [--also MARKING.txt]...
//
// It writes OUT.obj, OUT.landmarks.txt and OUT.moved.txt, which has a line for each vertex. Only the
// positions in the OBJ's `v` lines change, so any normals in it have to be recomputed afterward.
// It refuses to write over any file that it reads.
//
// Each line of landmarks is one of these, where a MARK is `observed X Y Z`, `mirrored X Y Z` or `lost`:
//
//     pair NAME MARK MARK     (left, and then right)
//     midline NAME MARK
//
// A reference is in the same format, and its landmarks are matched to the fossil's by name. So is each
// further marking of the fossil, and then it's the mean of the markings that's restored.
#include <algorithm>
#include <array>
#include <cctype>
#include <charconv>
#include <cstdio>
#include <deque>
#include <fstream>
#include <map>
#include <optional>
#include <sstream>
#include <string_view>
#include <vector>

#include "results.hpp"
#include "unsquash.hpp"

using namespace unsquash;
using results::Input, results::Inputs;

static constexpr std::string_view byte_order_mark = "\xEF\xBB\xBF";

// Passes each line of a file to `handle`, as its byte order mark (usually empty) and the rest. Adds
// the line's number to any complaint. Every file is read through this, and no Input is written over.
template <class Handle> static void for_each_line(const Input &input, Handle handle) {
  std::ifstream file(input.path, std::ios::binary);
  std::string line;
  for (size_t number = 1; std::getline(file, line); number++) {
    try {
      // Whatever came after a bare carriage return would be skipped.
      if (line.find_first_not_of('\r', line.find('\r')) != line.npos) {
        throw std::invalid_argument("expected LF or CR LF at the end of each line");
      }
      size_t start = line.starts_with(byte_order_mark) ? byte_order_mark.size() : 0;
      handle(line.substr(0, start), line.substr(start));
    } catch (const std::invalid_argument &problem) {
      throw std::runtime_error(input.path + ":" + std::to_string(number) + ": " + problem.what());
    }
  }
  if (!file.eof()) throw std::runtime_error("can't read " + input.path);
}

static std::string read_word(std::istream &in) {
  std::string word;
  in >> word;
  return word;
}

// A stream stops at the first character that it can't use, so it would take "3,5" for 3.
static double read_number(std::istream &in) {
  double number;
  if (in >> number && (in.eof() || std::isspace(in.peek()))) return number;
  throw std::invalid_argument("expected three numbers");
}

static Point read_point(std::istream &in) { return {read_number(in), read_number(in), read_number(in)}; }

static Mark read_mark(std::istream &in) {
  std::string label = read_word(in);
  if (label == "lost") return lost();
  if (label == "observed") return observed(read_point(in));
  if (label == "mirrored") return mirrored(read_point(in));
  throw std::invalid_argument("expected observed, mirrored or lost");
}

// The shortest text that reads back as the same number.
static std::string text(double number) {
  char digits[32];
  return {digits, std::to_chars(digits, digits + sizeof digits, number).ptr};
}

static std::string text(Point point) { return text(point.x) + " " + text(point.y) + " " + text(point.z); }

static std::string text(Mark mark) {
  if (mark.kind == unsquash_Mark_observed) return "observed " + text(mark.observed);
  if (mark.kind == unsquash_Mark_mirrored) return "mirrored " + text(mark.mirrored);
  return "lost";
}

struct Mesh {
  std::vector<Point> vertices;
  // The file's text before each vertex's position, and after the last. The faces are in here.
  std::vector<std::string> between{""};

  explicit Mesh(const Input &input) {
    for_each_line(input, [&](const std::string &prefix, const std::string &line) {
      between.back() += prefix;
      std::istringstream in(line + "\n");
      if (read_word(in) != "v") {
        between.back() += line + "\n";
        return;
      }
      vertices.push_back(read_point(in));
      between.back() += "v ";
      between.push_back(in.str().substr(in.tellg()));
    });
    if (vertices.empty()) throw std::runtime_error(input.path + " has no vertices: expected an OBJ file in UTF-8");
  }

  std::string contents() const {
    std::string out = between[0];
    for (size_t i = 0; i < vertices.size(); i++) out += text(vertices[i]) + between[i + 1];
    return out;
  }
};

struct Landmarks {
  std::vector<Landmark> items;
  std::vector<std::string> names;
  std::string path;

  explicit Landmarks(const Input &input) : path(input.path) {
    for_each_line(input, [&](const std::string &, const std::string &line) {
      std::istringstream in(line);
      std::string kind = read_word(in);
      if (kind.empty() || kind[0] == '#') return;
      if (kind != "pair" && kind != "midline") throw std::invalid_argument("expected pair or midline");

      names.push_back(read_word(in));
      Mark first = read_mark(in);
      items.push_back(kind == "pair" ? pair(first, read_mark(in)) : midline(first));
      if (!read_word(in).empty()) throw std::invalid_argument("expected the end of the line");
    });
  }

  std::string contents() const {
    std::string out;
    for (size_t i = 0; i < items.size(); i++) {
      const Landmark &item = items[i];
      out += item.kind == unsquash_Landmark_pair
                 ? "pair " + names[i] + " " + text(item.pair.left) + " " + text(item.pair.right) + "\n"
                 : "midline " + names[i] + " " + text(item.midline) + "\n";
    }
    return out;
  }
};

static std::map<std::string, Landmark> by_name(const Landmarks &landmarks) {
  std::map<std::string, Landmark> named;
  for (size_t i = 0; i < landmarks.items.size(); i++) {
    if (!named.emplace(landmarks.names[i], landmarks.items[i]).second) {
      throw std::runtime_error(landmarks.path + " has more than one landmark named " + landmarks.names[i]);
    }
  }
  return named;
}

// The other file's landmark at each of the fossil's positions, or a lost one if it lacks that name.
static std::vector<Landmark> matched(const Landmarks &fossil, const Landmarks &other) {
  std::map<std::string, Landmark> ours = by_name(fossil), theirs = by_name(other);
  std::vector<Landmark> items;
  for (const std::string &name : fossil.names) {
    Landmark absent = ours.at(name).kind == unsquash_Landmark_pair ? pair(lost(), lost()) : midline(lost());
    items.push_back(theirs.contains(name) ? theirs.at(name) : absent);
  }
  return items;
}

// Adds the names that only `other` has, in its order.
static void add_names(Landmarks &all, const Landmarks &other) {
  std::map<std::string, Landmark> ours = by_name(all), theirs = by_name(other);
  for (const std::string &name : other.names) {
    if (!ours.contains(name)) {
      all.names.push_back(name);
      all.items.push_back(theirs.at(name));
    } else if (ours.at(name).kind != theirs.at(name).kind) {
      throw std::runtime_error(other.path + ": " + name + " is a pair in one marking and a midline point in another");
    }
  }
}

// Replaces the landmarks with the mean of theirs and the other files', and reports the scatter.
static void average_with(Landmarks &landmarks, const std::vector<Input> &others) {
  std::vector<Landmarks> files = {landmarks};
  for (const Input &other : others) add_names(landmarks, files.emplace_back(other));
  std::vector<std::vector<Landmark>> markings;
  for (const Landmarks &file : files) markings.push_back(matched(landmarks, file));

  auto [mean, scatter, worst] = average(markings);
  landmarks.items = std::move(mean);
  std::string place = worst ? " at " + landmarks.names[*worst] : "";
  std::printf("Averaged %zu markings: scatter %g%s\n", markings.size(), scatter, place.c_str());
  // In a log of both streams, this comes before any refusal. If it fails, finish_report sees that.
  std::fflush(stdout);
}

static void report(Fit fit) {
  std::printf("Fitted %lld pairs and %lld midline points: shear %.1f degrees, bend %.3g, volume %.0f%%\n",
              (long long)fit.evidence.pairs, (long long)fit.evidence.midline, fit.shear_degrees, fit.bend,
              100 * fit.volume_ratio);
}

static void report(ReferenceFit found) {
  report(found.fit);
  auto [stretch, shared, difference] = found.proportions;
  std::printf("Shared %lld pairs and %lld midline points: stretch %.3f across", (long long)shared.pairs,
              (long long)shared.midline, stretch.across.factor);
  for (auto [factor, direction] : {stretch.greater, stretch.lesser}) {
    std::printf(", %.3f along (%.3f, %.3f, %.3f)", factor, direction.x, direction.y, direction.z);
  }
  std::printf(", difference %.1f%%\n", 100 * difference);
}

static void finish_report() {
  if (std::fflush(stdout) != 0 || std::ferror(stdout)) throw std::runtime_error("can't write the report");
}

static std::optional<Sizing> sizing_named(std::string_view word) {
  if (word == "compacted") return Sizing::compacted;
  if (word == "volume-kept") return Sizing::volume_kept;
  return std::nullopt;
}

struct Reference {
  Input landmarks;
  Sizing sizing;
};

// What the arguments ask for.
struct Job {
  Input mesh, landmarks;
  std::string out;
  std::optional<Reference> reference = {};
  std::vector<Input> further_markings = {};
};

// Adds each file that the arguments name to `inputs`. Returns nothing if they don't fit the usage.
static std::optional<Job> parse(std::deque<std::string> words, Inputs &inputs) {
  auto next = [&] {
    std::string word = std::move(words.front());
    words.pop_front();
    return word;
  };

  if (words.size() < 3) return std::nullopt;
  std::string mesh = next(), landmarks = next(), out = next();
  bool is_averaged = std::ranges::count(words, "--also") > 0;
  Job job = {.mesh = inputs.add(mesh, "the mesh"),
             .landmarks = inputs.add(landmarks, is_averaged ? "a marking" : "the landmarks"),
             .out = out};

  if (words.size() >= 2 && words.front() != "--also") {
    Input reference = inputs.add(next(), "the reference");
    std::optional<Sizing> sizing = sizing_named(next());
    if (!sizing) return std::nullopt;
    job.reference.emplace(Reference{reference, *sizing});
  }

  while (!words.empty()) {
    if (next() != "--also" || words.empty()) return std::nullopt;
    job.further_markings.push_back(inputs.add(next(), "a marking"));
  }
  return job;
}

struct Skull {
  Mesh mesh;
  Landmarks landmarks;
  std::vector<double> moved = std::vector<double>(mesh.vertices.size());
};

// Reads the job's files, restores the skull and prints the report.
static Skull restored_skull(const Job &job) {
  Skull skull = {Mesh(job.mesh), Landmarks(job.landmarks)};
  auto &[mesh, landmarks, moved] = skull;
  if (!job.further_markings.empty()) average_with(landmarks, job.further_markings);

  if (job.reference) {
    std::vector<Landmark> reference = matched(landmarks, Landmarks(job.reference->landmarks));
    report(restore(mesh.vertices, moved, landmarks.items, reference, job.reference->sizing));
  } else {
    report(restore(mesh.vertices, moved, landmarks.items));
  }
  finish_report();
  return skull;
}

static std::array<results::Output, 3> outputs_of(const Skull &skull, const std::string &out) {
  std::string distances;
  for (double distance : skull.moved) distances += text(distance) + "\n";
  return {{{out + ".obj", skull.mesh.contents()},
           {out + ".landmarks.txt", skull.landmarks.contents()},
           {out + ".moved.txt", std::move(distances)}}};
}

int main(int argc, char **argv) try {
  Inputs inputs;
  std::optional<Job> job = parse({argv + std::min(argc, 1), argv + argc}, inputs);
  if (!job) {
    std::fputs("usage: restore_obj MESH.obj LANDMARKS.txt OUT [REFERENCE.txt compacted|volume-kept]"
               " [--also MARKING.txt]...\n", stderr);
    return 2;
  }

  Skull skull = restored_skull(*job);
  results::save(outputs_of(skull, job->out), inputs);
} catch (const std::exception &problem) {
  std::fprintf(stderr, "restore_obj: %s\n", problem.what());
  return 1;
}
