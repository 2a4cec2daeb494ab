// A small caller, which restores a Wavefront OBJ mesh.
//
//     restore_obj MESH.obj LANDMARKS.txt OUT
//
// It writes OUT.obj, OUT.landmarks.txt and OUT.moved.txt, which has a line for each vertex. Only the
// positions in the OBJ's `v` lines change, so any normals in it have to be recomputed afterward.
// Each line of landmarks is one of these, where a MARK is `observed X Y Z`, `mirrored X Y Z` or `lost`:
//
//     pair NAME MARK MARK     (left, and then right)
//     midline NAME MARK
#include <cctype>
#include <charconv>
#include <cstdio>
#include <filesystem>
#include <fstream>
#include <sstream>
#include <string_view>
#include <vector>

#include "unsquash.hpp"

using namespace unsquash;

static constexpr std::string_view byte_order_mark = "\xEF\xBB\xBF";

// Passes each line of a file to `handle`, as its byte order mark (usually empty) and the rest. Adds
// the line's number to any complaint.
template <class Handle> static void for_each_line(const std::string &path, Handle handle) {
  std::ifstream file(path, std::ios::binary);
  std::string line;
  for (size_t number = 1; std::getline(file, line); number++) {
    try {
      // Whatever came after a bare carriage return would be skipped.
      if (line.find_first_not_of('\r', line.find('\r')) != line.npos) {
        throw std::invalid_argument("expected LF or CR LF at the end of each line");
      }
      size_t start = line.starts_with(byte_order_mark) ? byte_order_mark.size() : 0;
      handle(line.substr(0, start), line.substr(start));
    } catch (const std::invalid_argument &problem) {
      throw std::runtime_error(path + ":" + std::to_string(number) + ": " + problem.what());
    }
  }
  if (!file.eof()) throw std::runtime_error("can't read " + path);
}

struct Output {
  std::string path, contents;

  std::string draft() const { return path + ".partial"; }
};

// OUT may be the scan itself, so no file is replaced until all of them have been written in full.
static void save(std::span<const Output> outputs) try {
  for (const Output &output : outputs) {
    // A rename would replace even a file that's read-only.
    bool is_locked = std::filesystem::exists(output.path) && !std::ofstream(output.path, std::ios::app);
    std::ofstream file(output.draft(), std::ios::binary);
    file << output.contents;
    file.close();
    if (is_locked || !file) throw std::runtime_error("can't write " + output.path);
  }
  for (const Output &output : outputs) std::filesystem::rename(output.draft(), output.path);
} catch (...) {
  for (const Output &output : outputs) std::remove(output.draft().c_str());
  throw;
}

static std::string read_word(std::istream &in) {
  std::string word;
  in >> word;
  return word;
}

// A stream stops at the first character that it can't use, so it would take "3,5" for 3.
static double read_number(std::istream &in) {
  double number;
  if (in >> number && (in.eof() || std::isspace(in.peek()))) return number;
  throw std::invalid_argument("expected three numbers");
}

static Point read_point(std::istream &in) { return {read_number(in), read_number(in), read_number(in)}; }

static Mark read_mark(std::istream &in) {
  std::string label = read_word(in);
  if (label == "lost") return lost();
  if (label == "observed") return observed(read_point(in));
  if (label == "mirrored") return mirrored(read_point(in));
  throw std::invalid_argument("expected observed, mirrored or lost");
}

// The shortest text that reads back as the same number.
static std::string text(double number) {
  char digits[32];
  return {digits, std::to_chars(digits, digits + sizeof digits, number).ptr};
}

static std::string text(Point point) { return text(point.x) + " " + text(point.y) + " " + text(point.z); }

static std::string text(Mark mark) {
  if (mark.kind == unsquash_Mark_observed) return "observed " + text(mark.observed);
  if (mark.kind == unsquash_Mark_mirrored) return "mirrored " + text(mark.mirrored);
  return "lost";
}

struct Mesh {
  std::vector<Point> vertices;
  // The file's text before each vertex's position, and after the last. The faces are in here.
  std::vector<std::string> between{""};

  explicit Mesh(const std::string &path) {
    for_each_line(path, [&](const std::string &prefix, const std::string &line) {
      between.back() += prefix;
      std::istringstream in(line + "\n");
      if (read_word(in) != "v") {
        between.back() += line + "\n";
        return;
      }
      vertices.push_back(read_point(in));
      between.back() += "v ";
      between.push_back(in.str().substr(in.tellg()));
    });
    if (vertices.empty()) throw std::runtime_error(path + " has no vertices: expected an OBJ file in UTF-8");
  }

  std::string contents() const {
    std::string out = between[0];
    for (size_t i = 0; i < vertices.size(); i++) out += text(vertices[i]) + between[i + 1];
    return out;
  }
};

struct Landmarks {
  std::vector<Landmark> items;
  std::vector<std::string> names;

  explicit Landmarks(const std::string &path) {
    for_each_line(path, [&](const std::string &, const std::string &line) {
      std::istringstream in(line);
      std::string kind = read_word(in);
      if (kind.empty() || kind[0] == '#') return;
      if (kind != "pair" && kind != "midline") throw std::invalid_argument("expected pair or midline");

      names.push_back(read_word(in));
      Mark first = read_mark(in);
      items.push_back(kind == "pair" ? pair(first, read_mark(in)) : midline(first));
      if (!read_word(in).empty()) throw std::invalid_argument("expected the end of the line");
    });
  }

  std::string contents() const {
    std::string out;
    for (size_t i = 0; i < items.size(); i++) {
      const Landmark &item = items[i];
      out += item.kind == unsquash_Landmark_pair
                 ? "pair " + names[i] + " " + text(item.pair.left) + " " + text(item.pair.right) + "\n"
                 : "midline " + names[i] + " " + text(item.midline) + "\n";
    }
    return out;
  }
};

int main(int argc, char **argv) try {
  if (argc != 4) {
    std::fputs("usage: restore_obj MESH.obj LANDMARKS.txt OUT\n", stderr);
    return 2;
  }

  Mesh mesh(argv[1]);
  Landmarks landmarks(argv[2]);
  std::vector<double> moved(mesh.vertices.size());
  Fit fit = restore(mesh.vertices, moved, landmarks.items);

  std::printf("Fitted %lld pairs and %lld midline points: shear %.1f degrees, bend %.3g, volume %.0f%%\n",
              (long long)fit.evidence.pairs, (long long)fit.evidence.midline, fit.shear_degrees, fit.bend,
              100 * fit.volume_ratio);
  if (std::fflush(stdout) != 0 || std::ferror(stdout)) throw std::runtime_error("can't write the report");

  std::string out = argv[3], distances;
  for (double distance : moved) distances += text(distance) + "\n";
  const Output outputs[] = {
      {out + ".obj", mesh.contents()},
      {out + ".landmarks.txt", landmarks.contents()},
      {out + ".moved.txt", std::move(distances)},
  };
  save(outputs);
} catch (const std::exception &problem) {
  std::fprintf(stderr, "restore_obj: %s\n", problem.what());
  return 1;
}
