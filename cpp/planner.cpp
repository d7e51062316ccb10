// A small caller, which reads a supplier's report and prints its totals or rewrites it.
#include <fstream>
#include <iostream>
#include <iterator>

#include "parts.hpp"

namespace {

enum ExitCode { done = 0, refused = 1, bad_usage = 2, must_choose = 3 };

const char *const usage =
    "usage: planner totals|expand|abbreviate FILE [OPTION...]\n"
    "  --per-parent    FILE's quantities are per parent\n"
    "  --total         FILE's quantities are totals\n"
    "  --write-totals  write totals, and not quantities per parent\n"
    "  --numbers       write level numbers, and not dots\n";

struct Request {
  std::string command;
  std::string path;
  std::optional<parts::Convention> chosen;
  parts::WriteOptions options;
};

std::optional<Request> parse_arguments(const std::vector<std::string> &words) {
  if (words.size() < 2) return std::nullopt;

  Request request{words[0], words[1], std::nullopt, {}};
  if (request.command == "expand") request.options.form = parts::Form::expanded;
  else if (request.command != "abbreviate" && request.command != "totals") return std::nullopt;

  for (auto word = words.begin() + 2; word != words.end(); ++word) {
    if (*word == "--per-parent" && !request.chosen) request.chosen = parts::Convention::per_parent;
    else if (*word == "--total" && !request.chosen) request.chosen = parts::Convention::total;
    else if (*word == "--write-totals") request.options.convention = parts::Convention::total;
    else if (*word == "--numbers") request.options.levels = parts::LevelStyle::numbers;
    else return std::nullopt;
  }
  return request;
}

std::string read_file(const std::string &path) {
  std::ifstream file(path, std::ios::binary);
  if (!file) throw std::runtime_error("can't open it");
  return {std::istreambuf_iterator<char>(file), {}};
}

void run(const Request &request) {
  parts::PartsList list(read_file(request.path), request.chosen);
  if (request.command == "totals") {
    for (const parts::Item &item : list.totals()) {
      std::cout << item.number << '\t' << item.amount.text << '\n';
    }
  } else {
    std::cout << list.write(request.options);
  }

  if (!std::cout.flush()) throw std::runtime_error("can't write the output");
}

}  // namespace

int main(int count, char **arguments) {
  std::optional<Request> request = parse_arguments({arguments + 1, arguments + count});
  if (!request) {
    std::cerr << usage;
    return bad_usage;
  }

  try {
    run(*request);
    return done;
  } catch (const parts::Problem &problem) {
    std::cerr << request->path << ": " << problem.what() << '\n';
    if (problem.kind != parts::ProblemKind::must_choose) return refused;
    std::cerr << "Run this again with --per-parent or --total.\n";
    return must_choose;
  } catch (const std::exception &error) {
    std::cerr << request->path << ": " << error.what() << '\n';
    return refused;
  }
}
