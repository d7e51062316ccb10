// A small caller, which reads a supplier's report and prints its totals or rewrites it.
#include <fstream>
#include <iostream>
#include <iterator>

#include "parts.hpp"

namespace {

enum ExitCode { done = 0, refused = 1, bad_usage = 2, must_choose = 3 };

const char *const usage =
    "usage: planner totals|expand|abbreviate FILE [OPTION...]\n"
    "  --per-parent    FILE's quantities are per parent\n"
    "  --total         FILE's quantities are totals\n"
    "  --write-totals  write totals, and not quantities per parent\n"
    "  --numbers       write level numbers, and not dots\n"
    "  --omit-zeros    leave out the lines whose quantity is 0\n"
    "  --table         FILE is a table, with tabs, commas or semicolons between its cells\n"
    "Each of these also says that FILE is a table:\n"
    "  --decimal-commas    0,5 is a half\n"
    "  --KIND-column NAME  the supplier's own name for a column, where KIND is level, outline,\n"
    "                      part, quantity, description or unit\n";

struct Request {
  std::string command;
  std::string path;
  std::optional<parts::Convention> chosen;
  parts::WriteOptions options;
  bool is_table = false;
  parts::TableOptions table;
};

// Returns the name that this option sets, or null if it's some other option.
std::optional<std::string> *column_name(const std::string &option, parts::ColumnNames &names) {
  if (option == "--level-column") return &names.level;
  if (option == "--outline-column") return &names.outline;
  if (option == "--part-column") return &names.part;
  if (option == "--quantity-column") return &names.quantity;
  if (option == "--description-column") return &names.description;
  if (option == "--unit-column") return &names.unit;
  return nullptr;
}

std::optional<Request> parse_arguments(const std::vector<std::string> &words) {
  if (words.size() < 2) return std::nullopt;

  Request request{words[0], words[1], std::nullopt, {}, false, {}};
  if (request.command == "expand") request.options.form = parts::Form::expanded;
  else if (request.command != "abbreviate" && request.command != "totals") return std::nullopt;

  for (auto word = words.begin() + 2; word != words.end(); ++word) {
    if (*word == "--per-parent" && !request.chosen) request.chosen = parts::Convention::per_parent;
    else if (*word == "--total" && !request.chosen) request.chosen = parts::Convention::total;
    else if (*word == "--write-totals") request.options.convention = parts::Convention::total;
    else if (*word == "--numbers") request.options.levels = parts::LevelStyle::numbers;
    else if (*word == "--omit-zeros") request.options.omits_zeros = true;
    else if (*word == "--table") request.is_table = true;
    else if (*word == "--decimal-commas") request.is_table = request.table.has_decimal_commas = true;
    else {
      std::optional<std::string> *name = column_name(*word, request.table.names);
      if (!name || name->has_value() || ++word == words.end()) return std::nullopt;
      *name = *word;
      request.is_table = true;
    }
  }
  return request;
}

std::string read_file(const std::string &path) {
  std::ifstream file(path, std::ios::binary);
  if (!file) throw std::runtime_error("can't open it");
  return {std::istreambuf_iterator<char>(file), {}};
}

parts::PartsList read_list(const Request &request) {
  std::string report = read_file(request.path);
  if (request.is_table) return parts::PartsList::from_table(report, request.table, request.chosen);
  return parts::PartsList(report, request.chosen);
}

void run(const Request &request) {
  parts::PartsList list = read_list(request);
  if (request.command == "totals") {
    for (const parts::Item &item : list.totals()) {
      std::cout << item.number << '\t' << item.amount.text << '\n';
    }
  } else {
    std::cout << list.write(request.options);
  }

  if (!std::cout.flush()) throw std::runtime_error("can't write the output");
}

}  // namespace

int main(int count, char **arguments) {
  std::optional<Request> request = parse_arguments({arguments + 1, arguments + count});
  if (!request) {
    std::cerr << usage;
    return bad_usage;
  }

  try {
    run(*request);
    return done;
  } catch (const parts::Problem &problem) {
    std::cerr << request->path << ": " << problem.what() << '\n';
    if (problem.kind != parts::ProblemKind::must_choose) return refused;
    std::cerr << "Run this again with --per-parent or --total.\n";
    return must_choose;
  } catch (const std::exception &error) {
    std::cerr << request->path << ": " << error.what() << '\n';
    return refused;
  }
}
