// The C++17 interface to the parts library. It turns the generated C interface's values into
// ordinary C++ ones, and its failures into exceptions.
#pragma once

#include <algorithm>
#include <cstdint>
#include <memory>
#include <new>
#include <optional>
#include <stdexcept>
#include <string>
#include <string_view>
#include <utility>
#include <vector>

// Otherwise the C types have hidden visibility, and GCC warns about every class that holds one.
#ifndef STET_HIDES_NOTHING
#define STET_HIDES_NOTHING
#endif
#include "parts.h"

namespace parts {

enum class Convention : std::uint8_t {
  per_parent = parts_Convention_per_parent,  // How many go into one of the assembly above.
  total = parts_Convention_total,            // How many the finished product needs at this place.
};

enum class Form : std::uint8_t {
  expanded = parts_Form_expanded,        // An assembly's contents are listed wherever it's used.
  abbreviated = parts_Form_abbreviated,  // They're listed once, and later uses say "see above".
};

enum class LevelStyle : std::uint8_t {
  dots = parts_LevelStyle_dots,
  numbers = parts_LevelStyle_numbers,
};

struct WriteOptions {
  Form form = Form::abbreviated;
  Convention convention = Convention::per_parent;
  LevelStyle levels = LevelStyle::dots;
  // The longest report to write. A few hundred lines can expand to more than any machine holds.
  std::size_t max_bytes = 64 << 20;
  // Leaves out the lines whose quantity is 0, unless their assembly or top level has no others.
  bool omits_zeros = false;
};

// A supplier's own names for columns, in UTF-8. Each replaces the usual ones, and has to be in the
// heading.
struct ColumnNames {
  std::optional<std::string> level, outline, part, quantity, description, unit;
};

struct TableOptions {
  bool has_decimal_commas = false;  // Then 0,5 is a half, and a quantity can't have a full stop.
  ColumnNames names;
};

// parts.h describes each of these.
enum class ProblemKind : std::uint8_t {
  bad_line = parts_ProblemKind_bad_line,
  bad_level = parts_ProblemKind_bad_level,
  empty = parts_ProblemKind_empty,
  undefined = parts_ProblemKind_undefined,
  contains_itself = parts_ProblemKind_contains_itself,
  conflict = parts_ProblemKind_conflict,
  zero_assembly = parts_ProblemKind_zero_assembly,
  must_choose = parts_ProblemKind_must_choose,
  wrong_convention = parts_ProblemKind_wrong_convention,
  too_large = parts_ProblemKind_too_large,
  no_heading = parts_ProblemKind_no_heading,
};

// Why a report couldn't be read or written. what() is for a planner to read.
struct Problem : std::runtime_error {
  Problem(ProblemKind kind, std::vector<std::int64_t> lines, const std::string &message)
      : std::runtime_error(message), kind(kind), lines(std::move(lines)) {}

  ProblemKind kind;
  std::vector<std::int64_t> lines;  // Counted from 1, in ascending order.
};

// In lowest terms, so a whole number has a denominator of 1.
struct Fraction {
  std::int64_t numerator;
  std::int64_t denominator;
};

// An exact quantity.
struct Amount {
  std::string text;                  // Such as 12, 0.25 or 1/3.
  std::optional<Fraction> fraction;  // Empty if it doesn't fit.
};

// So much of the part that has this number.
struct Item {
  std::string number;
  Amount amount;
};

struct Part {
  std::string number;
  std::string description;
  std::int64_t line;             // The report's line that defines it.
  std::vector<Item> components;  // What goes into one of it. A basic part has none.
};

namespace detail {

// Owns all the memory that one call allocates, so its result needs no other freeing.
class Heap {
 public:
  explicit Heap(std::size_t limit) { heap_.limit = limit; }
  Heap(const Heap &) = delete;
  Heap &operator=(const Heap &) = delete;
  ~Heap() { parts_free_heap(&heap_); }

  // Calls one of the parts_try_ functions, and throws if that stops.
  template <class Result, class Function, class... Arguments>
  Result call(Function function, Arguments... arguments) {
    Result result;
    parts_TryStatus status = function(&heap_, arguments..., &result);
    if (status == parts_OUT_OF_MEMORY) throw std::bad_alloc();
    if (status != parts_RETURNED) throw std::runtime_error(parts_stopped());
    return result;
  }

 private:
  parts_Heap heap_{};
};

inline std::string convert(const parts_Text &text) { return {text.data, text.data + text.size}; }

inline Item convert(const parts_Item &item) {
  Amount amount{convert(item.amount.text), std::nullopt};
  const auto &fraction = item.amount.fraction;
  if (fraction.is_some) amount.fraction = {fraction.value.numerator, fraction.value.denominator};
  return {convert(item.number), std::move(amount)};
}

inline std::vector<Item> convert(const parts_ItemList &list) {
  std::vector<Item> items;
  for (std::size_t i = 0; i < list.size; i++) items.push_back(convert(list.data[i]));
  return items;
}

inline std::vector<Part> convert(const parts_PartList &list) {
  std::vector<Part> all;
  for (std::size_t i = 0; i < list.size; i++) {
    const parts_Part &part = list.data[i];
    all.push_back(
        {convert(part.number), convert(part.description), part.line, convert(part.components)});
  }
  return all;
}

inline Problem convert(const parts_Problem &problem) {
  const parts_IntList &lines = problem.lines;
  return {ProblemKind(problem.kind), {lines.data, lines.data + lines.size}, convert(problem.message)};
}

// What these return points into their argument.
inline parts_Bytes lend_report(std::string_view report) {
  return {reinterpret_cast<const std::uint8_t *>(report.data()), report.size()};
}

inline parts_TextOrNone lend_name(const std::optional<std::string> &name) {
  if (!name) return {};
  return {true, {name->data(), name->size(), 0}};
}

}  // namespace detail

// A report that has been read. It never changes, so copies share it, any number of threads may use
// it at once, and it's still good after a call has thrown.
class PartsList {
 public:
  // Reads a plain report in UTF-8, or throws a Problem. If that's must_choose, call this again with
  // a convention. Unless max_memory is 0, this call and each later one on the list throws
  // std::bad_alloc in place of using more than that many bytes.
  explicit PartsList(std::string_view report, std::optional<Convention> chosen = std::nullopt,
                     std::size_t max_memory = 0)
      : PartsList(max_memory, chosen, parts_try_read_report, detail::lend_report(report)) {}

  // Does the same for a table, whose cells are separated by tabs, commas or semicolons.
  static PartsList from_table(std::string_view report, const TableOptions &options = {},
                              std::optional<Convention> chosen = std::nullopt,
                              std::size_t max_memory = 0) {
    parts_TableOptions table{};
    table.has_decimal_commas = options.has_decimal_commas;
    table.names.level = detail::lend_name(options.names.level);
    table.names.outline = detail::lend_name(options.names.outline);
    table.names.part = detail::lend_name(options.names.part);
    table.names.quantity = detail::lend_name(options.names.quantity);
    table.names.description = detail::lend_name(options.names.description);
    table.names.unit = detail::lend_name(options.names.unit);
    return PartsList(max_memory, chosen, parts_try_read_table, detail::lend_report(report), &table);
  }

  // Declaring these makes a move a copy, so that a list never points at memory it doesn't share.
  PartsList(const PartsList &) = default;
  PartsList &operator=(const PartsList &) = default;

  // The convention that the report was read by. It's empty if that made no difference.
  std::optional<Convention> convention() const {
    parts_ConventionOrNone found = parts_PartsList_convention(&list_);
    if (!found.is_some) return std::nullopt;
    return Convention(found.value);
  }

  // What's at the report's top level, which is usually one finished product.
  std::vector<Item> top_level() const { return fetch<parts_ItemList>(parts_try_PartsList_top_level); }

  // Every assembly and basic part once, in the order that the report first names them.
  std::vector<Part> parts() const { return fetch<parts_PartList>(parts_try_PartsList_parts); }

  // How much of each basic part the whole report needs, in order of part number.
  std::vector<Item> totals() const { return fetch<parts_ItemList>(parts_try_PartsList_totals); }

  // The list as a report, whose first line states its convention. Throws a Problem if that would
  // be longer than options.max_bytes.
  std::string write(const WriteOptions &options = {}) const {
    parts_WriteOptions wanted{};
    wanted.form = parts_Form(options.form);
    wanted.convention = parts_Convention(options.convention);
    wanted.levels = parts_LevelStyle(options.levels);
    // The library's sizes end at 2^56, and SIZE_MAX is a natural way to ask for no limit.
    wanted.max_bytes = std::min<std::uint64_t>(options.max_bytes, std::uint64_t{1} << 56);
    wanted.omits_zeros = options.omits_zeros;

    detail::Heap heap(max_memory_);
    auto result = heap.call<parts_TextOrProblem>(parts_try_PartsList_write, &list_, &wanted);
    if (result.kind == parts_TextOrProblem_failed) throw detail::convert(result.failed);
    return detail::convert(result.ok);
  }

 private:
  // Calls `read` with these arguments, and then the choice.
  template <class Function, class... Arguments>
  PartsList(std::size_t max_memory, std::optional<Convention> chosen, Function *read,
            Arguments... arguments)
      : heap_(std::make_shared<detail::Heap>(max_memory)), max_memory_(max_memory) {
    parts_ConventionOrNone choice{};
    if (chosen) choice = {true, parts_Convention(*chosen)};

    auto result = heap_->call<parts_PartsListOrProblem>(read, arguments..., choice);
    if (result.kind == parts_PartsListOrProblem_failed) throw detail::convert(result.failed);
    list_ = result.ok;
  }

  // A call that stops loses its heap, so it's never given the list's own.
  template <class Result, class Function>
  auto fetch(Function function) const -> decltype(detail::convert(std::declval<Result>())) {
    detail::Heap heap(max_memory_);
    return detail::convert(heap.call<Result>(function, &list_));
  }

  std::shared_ptr<detail::Heap> heap_;
  std::size_t max_memory_;
  parts_PartsList list_;
};

}  // namespace parts
