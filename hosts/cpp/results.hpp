// Saves the small caller's results, without harming any other file. It needs POSIX.
#pragma once

#include <fcntl.h>
#include <signal.h>
#include <sys/file.h>
#include <sys/stat.h>
#include <unistd.h>
#ifdef __linux__
#include <sys/xattr.h>
#endif

#include <cerrno>
#include <cstdio>
#include <cstdlib>
#include <cstring>
#include <filesystem>
#include <fstream>
#include <optional>
#include <span>
#include <stdexcept>
#include <string>
#include <vector>

namespace results {

// A file that the run was given to read. Only Inputs::add can make one, so `save` knows of them all.
class Input {
 public:
  // The role is what a message calls it.
  const std::string path, role;

 private:
  friend class Inputs;
  Input(const std::string &file, const std::string &called) : path(file), role(called) {}
};

class Inputs {
 public:
  Input add(const std::string &path, const std::string &role) { return all.emplace_back(Input(path, role)); }
  auto begin() const { return all.begin(); }
  auto end() const { return all.end(); }

 private:
  std::vector<Input> all;
};

struct Output {
  std::string path, contents;
};

// What's at the end of a path, after any links.
inline std::optional<struct stat> file_at(const std::string &path) {
  struct stat file;
  if (stat(path.c_str(), &file) != 0) return std::nullopt;
  return file;
}

// std::filesystem::equivalent can't compare pipes.
inline bool is_same_file(const std::string &one, const std::string &other) {
  auto a = file_at(one), b = file_at(other);
  return a && b && a->st_dev == b->st_dev && a->st_ino == b->st_ino;
}

inline void check_spared(const Input &input, const std::string &path) {
  if (is_same_file(input.path, path)) throw std::runtime_error("can't write " + path + ", which is " + input.role);
}

// Without its access list, a file's mode would give its whole group what only the list's users had.
inline bool copy_access_list([[maybe_unused]] const std::string &from, [[maybe_unused]] const std::string &to) {
#ifdef __linux__
  const char *name = "system.posix_acl_access";
  std::vector<char> list(64 << 10);  // No attribute is larger.
  ssize_t size = getxattr(from.c_str(), name, list.data(), list.size());
  if (size >= 0) return setxattr(to.c_str(), name, list.data(), size, 0) == 0;
  auto has_none = [] { return errno == ENODATA || errno == ENOTSUP; };
  return has_none() && (removexattr(to.c_str(), name) == 0 || has_none());
#else
  return true;
#endif
}

// Gives a draft the permissions of the earlier result at `path`, if there is one.
inline void keep_permissions(const std::string &path, const std::string &draft) {
  auto earlier = file_at(path);
  if (!earlier || !S_ISREG(earlier->st_mode)) return;
  mode_t mode = earlier->st_mode & 0777;

  // Only root can keep another's ownership. The group matters only if the mode sets it apart.
  bool has_group = chown(draft.c_str(), earlier->st_uid, earlier->st_gid) == 0 ||
                   chown(draft.c_str(), -1, earlier->st_gid) == 0 || (mode >> 3 & 7) == (mode & 7);

  // A disk that has no modes may refuse to set even the one that all its files have.
  bool is_kept = has_group && copy_access_list(path, draft) &&
                 (chmod(draft.c_str(), mode) == 0 || (file_at(draft).value().st_mode & 0777) == mode);
  if (!is_kept) throw std::runtime_error("can't write " + path + " and keep its permissions");
}

// A rename would replace even a file that's read-only.
inline void check_writable(const std::string &path) {
  auto earlier = file_at(path);
  if (earlier && (S_ISDIR(earlier->st_mode) || access(path.c_str(), W_OK) != 0)) {
    throw std::runtime_error("can't write " + path);
  }
}

// Makes the runs that save to one folder take turns. The lock is on the folder itself, so it needs no
// file, and it ends with the process.
class Turn {
 public:
  explicit Turn(const std::string &path) {
    folder = open((std::filesystem::path(path).parent_path() / ".").c_str(), O_RDONLY);
    if (folder >= 0 && flock(folder, LOCK_EX) == 0) return;
    std::string why = std::strerror(errno);
    if (folder >= 0) close(folder);
    throw std::runtime_error("can't write " + path + ": its folder can't be locked: " + why);
  }
  Turn(const Turn &) = delete;
  ~Turn() { close(folder); }

 private:
  int folder;
};

// Puts off any signal that can wait, such as Ctrl-C, so that it leaves nothing half done.
class HeldSignals {
 public:
  HeldSignals() {
    sigset_t all;
    sigfillset(&all);
    pthread_sigmask(SIG_BLOCK, &all, &before);
  }
  HeldSignals(const HeldSignals &) = delete;
  ~HeldSignals() { pthread_sigmask(SIG_SETMASK, &before, nullptr); }

 private:
  sigset_t before;
};

// One result on its way to `path`. Any earlier one is kept as `spare` until all are in place.
struct Replacement {
  std::string path, draft, spare;
  bool has_earlier = false, is_changed = false;

  void write(const std::string &contents) const {
    std::ofstream file(draft, std::ios::binary);
    file << contents;
    file.close();
    if (!file) throw std::runtime_error("can't write " + path);
    keep_permissions(path, draft);
  }

  void put_in_place() {
    has_earlier = std::filesystem::exists(std::filesystem::symlink_status(path));
    // With a hard link, `path` is never missing. Where there can't be one, the file is moved aside.
    if (has_earlier && linkat(AT_FDCWD, path.c_str(), AT_FDCWD, spare.c_str(), 0) != 0) move(path, spare);
    move(draft, path);
  }

  void move(const std::string &from, const std::string &to) {
    if (std::rename(from.c_str(), to.c_str()) != 0) throw std::runtime_error("can't write " + path);
    is_changed = true;
  }

  // Returns whether `path` is as it was.
  bool undo() const {
    return !is_changed || (has_earlier ? std::rename(spare.c_str(), path.c_str()) : unlink(path.c_str())) == 0;
  }
};

// Replaces all of the outputs or none. They're drafted in `scratch`, which is then removed.
inline void replace_all(std::span<const Output> outputs, const std::filesystem::path &scratch) {
  std::vector<Replacement> replacements;
  auto clear_away = [&] {
    for (const Replacement &one : replacements) {
      unlink(one.draft.c_str());
      unlink(one.spare.c_str());
    }
    rmdir(scratch.c_str());
  };

  try {
    // The umask may have kept even its owner out.
    if (access(scratch.c_str(), W_OK | X_OK) != 0) chmod(scratch.c_str(), 0700);
    for (const Output &output : outputs) {
      std::string inside = scratch / std::filesystem::path(output.path).filename();
      replacements.push_back({.path = output.path, .draft = inside + ".new", .spare = inside + ".old"});
      replacements.back().write(output.contents);
    }
    for (Replacement &one : replacements) one.put_in_place();
  } catch (const std::exception &problem) {
    bool is_undone = true;
    for (const Replacement &one : replacements) is_undone &= one.undo();
    if (!is_undone) {
      throw std::runtime_error(std::string(problem.what()) + ", and can't undo the rest: " +
                               "any earlier result that was replaced is in " + scratch.string());
    }
    clear_away();
    throw;
  }
  clear_away();
}

// Saves outputs that are all in one folder, unless one of them is an input.
inline void save(std::span<const Output> outputs, const Inputs &inputs) {
  const std::string &first = outputs.front().path;
  Turn turn(first);
  for (const Input &input : inputs) {
    for (const Output &output : outputs) check_spared(input, output.path);
  }
  for (const Output &output : outputs) check_writable(output.path);

  // This folder is new and private, so no name in it is anyone else's, and nobody can read a draft.
  HeldSignals held;
  std::string scratch = first + ".partial-XXXXXX";
  if (!mkdtemp(scratch.data())) throw std::runtime_error("can't write " + first);
  replace_all(outputs, scratch);
}

}  // namespace results
