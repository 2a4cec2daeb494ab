// Saves the small caller's results, without harming any other file. It needs POSIX.
#pragma once

#include <sys/stat.h>
#include <unistd.h>
#ifdef __linux__
#include <sys/xattr.h>
#endif

#include <cerrno>
#include <cstdio>
#include <filesystem>
#include <fstream>
#include <optional>
#include <span>
#include <stdexcept>
#include <string>
#include <vector>

namespace results {

// A file that the run was given to read. Its role is what a message calls it.
struct Input {
  std::string path, role;
};

struct Output {
  std::string path, contents;

  std::string draft() const { return path + ".partial"; }
};

// What's at the end of a path, after any links.
inline std::optional<struct stat> file_at(const std::string &path) {
  struct stat file;
  if (stat(path.c_str(), &file) != 0) return std::nullopt;
  return file;
}

// std::filesystem::equivalent can't compare pipes.
inline bool is_same_file(const std::string &one, const std::string &other) {
  auto a = file_at(one), b = file_at(other);
  return a && b && a->st_dev == b->st_dev && a->st_ino == b->st_ino;
}

inline void check_spared(const Input &input, const std::string &path) {
  if (is_same_file(input.path, path)) throw std::runtime_error("can't write " + path + ", which is " + input.role);
}

// Without its access list, a file's mode would give its whole group what only the list's users had.
inline bool copy_access_list([[maybe_unused]] const std::string &from, [[maybe_unused]] const std::string &to) {
#ifdef __linux__
  const char *name = "system.posix_acl_access";
  std::vector<char> list(64 << 10);  // No attribute is larger.
  ssize_t size = getxattr(from.c_str(), name, list.data(), list.size());
  if (size >= 0) return setxattr(to.c_str(), name, list.data(), size, 0) == 0;
  auto has_none = [] { return errno == ENODATA || errno == ENOTSUP; };
  return has_none() && (removexattr(to.c_str(), name) == 0 || has_none());
#else
  return true;
#endif
}

// Gives a draft the permissions of the earlier result at `path`, if there is one.
inline void keep_permissions(const std::string &path, const std::string &draft) {
  auto earlier = file_at(path);
  if (!earlier || !S_ISREG(earlier->st_mode)) return;
  mode_t mode = earlier->st_mode & 0777;

  // Only root can keep another's ownership. The group matters only if the mode sets it apart.
  bool has_group = chown(draft.c_str(), earlier->st_uid, earlier->st_gid) == 0 ||
                   chown(draft.c_str(), -1, earlier->st_gid) == 0 || (mode >> 3 & 7) == (mode & 7);

  // A disk that has no modes may refuse to set even the one that all its files have.
  bool is_kept = has_group && copy_access_list(path, draft) &&
                 (chmod(draft.c_str(), mode) == 0 || (file_at(draft).value().st_mode & 0777) == mode);
  if (!is_kept) throw std::runtime_error("can't write " + path + " and keep its permissions");
}

// No file is replaced until all of them have been written in full.
inline void save(std::span<const Output> outputs, std::span<const Input> inputs) {
  for (const Input &input : inputs) {
    for (const Output &output : outputs) {
      check_spared(input, output.path);
      check_spared(input, output.draft());
    }
  }

  try {
    for (const Output &output : outputs) {
      // A rename would replace even a file that's read-only.
      bool is_locked = std::filesystem::exists(output.path) && !std::ofstream(output.path, std::ios::app);
      std::ofstream file(output.draft(), std::ios::binary);
      file << output.contents;
      file.close();
      if (is_locked || !file) throw std::runtime_error("can't write " + output.path);
      keep_permissions(output.path, output.draft());
    }
    for (const Output &output : outputs) std::filesystem::rename(output.draft(), output.path);
  } catch (...) {
    for (const Output &output : outputs) std::remove(output.draft().c_str());
    throw;
  }
}

}  // namespace results
