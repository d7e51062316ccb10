// Tests the library as a C++ program sees it.
#include <cstdlib>
#include <iostream>
#include <thread>

#include "parts.hpp"

using parts::Convention;
using parts::PartsList;
using parts::ProblemKind;

#define EXPECT(condition) expect((condition), #condition, __LINE__)

static void expect(bool is_true, const char *condition, int line) {
  if (is_true) return;
  std::cerr << "parts_test.cpp:" << line << ": failed: " << condition << '\n';
  std::exit(1);
}

template <class Exception, class Action>
static Exception thrown_by(Action action) {
  try {
    action();
  } catch (const Exception &exception) {
    return exception;
  }
  std::cerr << "parts_test.cpp: failed: nothing was thrown\n";
  std::exit(1);
}

static std::string listed(const std::vector<parts::Item> &items) {
  std::string text;
  for (const auto &item : items) text += item.amount.text + " " + item.number + ";";
  return text;
}

static const char *const cart =
    "CART 1\n"
    ".WHEEL 3 Rubber wheel\n"
    "..SPOKE 24\n"
    "..PAINT 1\n"
    ".SPARES 1\n"
    "..WHEEL 1\n"
    "...SPOKE 8\n"
    "...PAINT 1/3\n";

static void reads_assemblies_and_totals() {
  PartsList list(cart);
  EXPECT(list.convention() == Convention::total);
  EXPECT(listed(list.top_level()) == "1 CART;");
  EXPECT(listed(list.totals()) == "4/3 PAINT;32 SPOKE;");

  parts::Part wheel = list.parts().at(1);
  EXPECT(wheel.number == "WHEEL" && wheel.description == "Rubber wheel" && wheel.line == 2);
  EXPECT(listed(wheel.components) == "8 SPOKE;1/3 PAINT;");

  parts::Fraction paint = wheel.components.at(1).amount.fraction.value();
  EXPECT(paint.numerator == 1 && paint.denominator == 3);
  EXPECT(!PartsList("SAND 99999999999999999999").totals().at(0).amount.fraction);
  EXPECT(!PartsList("BOLT 4").convention());
}

static void the_caller_chooses() {
  const char *report = "WHEEL 2\n.SPOKE 36\n";
  EXPECT(thrown_by<parts::Problem>([&] { PartsList{report}; }).kind == ProblemKind::must_choose);
  EXPECT(listed(PartsList(report, Convention::per_parent).totals()) == "72 SPOKE;");
  EXPECT(listed(PartsList(report, Convention::total).totals()) == "36 SPOKE;");

  auto wrong = thrown_by<parts::Problem>([] { PartsList(cart, Convention::per_parent); });
  EXPECT(wrong.kind == ProblemKind::wrong_convention);
}

static void problems_have_their_lines() {
  struct Case {
    std::string_view report;
    ProblemKind kind;
    std::vector<std::int64_t> lines;
  };
  const Case cases[] = {
      {{}, ProblemKind::empty, {}},
      {"A 1\n.B 1 caf\xe9", ProblemKind::bad_line, {2}},
      {"A 1\n..B 1", ProblemKind::bad_level, {1, 2}},
      {"A 1 see above", ProblemKind::undefined, {1}},
      {"A 0\n.B 1", ProblemKind::zero_assembly, {1}},
      {"A 1\n.X 1\n.B 1\n..A 1", ProblemKind::contains_itself, {1, 3, 4}},
      {"A 1\n.X 1\n.Y 1\nA 1\n.X 1\n.Y 2", ProblemKind::conflict, {1, 3, 4, 6}},
  };
  for (const Case &each : cases) {
    auto problem = thrown_by<parts::Problem>([&] { PartsList{each.report}; });
    EXPECT(problem.kind == each.kind && problem.lines == each.lines);
  }
}

static void reads_a_table() {
  const char *report = "Level,Part,Qty\n0,WHEEL,2\n1,DIN 933,36\n";
  EXPECT(thrown_by<parts::Problem>([&] { PartsList::from_table(report); }).kind ==
         ProblemKind::must_choose);
  EXPECT(listed(PartsList::from_table(report, {}, Convention::per_parent).totals()) == "72 DIN 933;");
  thrown_by<std::bad_alloc>([&] { PartsList::from_table(report, {}, Convention::total, 100); });

  parts::TableOptions options;
  options.names.level = "Stufe";
  auto problem = thrown_by<parts::Problem>([&] { PartsList::from_table(report, options); });
  EXPECT(problem.kind == ProblemKind::no_heading && problem.lines.empty());

  options.has_decimal_commas = true;
  options.names.part = "Sachnummer";
  options.names.quantity = "Menge";
  options.names.description = "Name";
  options.names.unit = "ME";
  PartsList list = PartsList::from_table("Name;Stufe;Menge;ME;Sachnummer\nLeim;0;0,5;kg;GLUE", options);
  EXPECT(listed(list.totals()) == "0.5 GLUE;" && list.parts().at(0).description == "kg Leim");
}

static void writes_the_list_back() {
  PartsList list(cart);
  EXPECT(list.write() ==
         "Quantities: per parent\n"
         "CART  1\n"
         ".WHEEL  3  Rubber wheel\n"
         "..SPOKE  8\n"
         "..PAINT  1/3\n"
         ".SPARES  1\n"
         "..WHEEL  1  see above\n");

  parts::WriteOptions options{parts::Form::expanded, Convention::total, parts::LevelStyle::numbers};
  options.max_bytes = SIZE_MAX;
  std::string expanded = list.write(options);
  EXPECT(expanded.find("\n2  SPOKE  24\n") != std::string::npos);
  EXPECT(expanded.find("\n3  SPOKE  8\n") != std::string::npos);
  EXPECT(listed(PartsList(expanded).totals()) == listed(list.totals()));

  options.max_bytes = 50;
  EXPECT(thrown_by<parts::Problem>([&] { list.write(options); }).kind == ProblemKind::too_large);
}

static void leaves_out_zeros_if_asked() {
  PartsList list("A 1\n.B 0\n.C 0.001\n.B 2\n.D 0\n");
  parts::WriteOptions options;
  options.max_bytes = 44;
  EXPECT(thrown_by<parts::Problem>([&] { list.write(options); }).kind == ProblemKind::too_large);

  options.omits_zeros = true;
  EXPECT(list.write(options) == "Quantities: per parent\nA  1\n.B  2\n.C  0.001\n");
  EXPECT(listed(list.totals()) == "2 B;0.001 C;0 D;");
}

static void a_list_outlives_its_report_and_its_copies() {
  std::optional<PartsList> original(std::string{cart});
  PartsList copy = *original;
  original.reset();
  EXPECT(listed(copy.totals()) == "4/3 PAINT;32 SPOKE;");
}

static void running_out_of_memory_loses_nothing() {
  // Each level's total has 100 more digits than the last, so they take far more than the report.
  std::string report;
  for (int level = 0; level < 400; level++) {
    std::string name = std::to_string(level);
    report += name + " X" + name + " 1\n" + name + " A" + name + " 1" + std::string(100, '0') + "\n";
  }
  thrown_by<std::bad_alloc>([&] { PartsList(report, Convention::per_parent, 10'000); });

  PartsList list(report, Convention::per_parent, 2'000'000);
  thrown_by<std::bad_alloc>([&] { list.totals(); });
  EXPECT(list.parts().size() == 800);
}

// An abbreviated report in which each A holds two of the next, one of them inside a B.
static std::string doubling_report(int doublings) {
  std::string report;
  auto add = [&report](int level, char letter, int n, const char *remark) {
    report += std::string(level, '.') + letter + std::to_string(n) + " 1" + remark + "\n";
  };
  for (int n = 0; n <= doublings; n++) add(n, 'A', n, "");
  for (int n = doublings; n >= 1; n--) {
    add(n, 'B', n, "");
    add(n + 1, 'A', n, " see above");
  }
  return report;
}

static void writing_keeps_to_max_memory() {
  const parts::WriteOptions expanded{parts::Form::expanded, Convention::per_parent,
                                     parts::LevelStyle::numbers};

  // This report is longer than the lower limit, however little else it takes to write it.
  std::string wordy = doubling_report(10);
  wordy.insert(wordy.find("A10 1\n") + 5, "\n...........X 1 " + std::string(1024, 'x'));
  EXPECT(PartsList(wordy, std::nullopt, 64 << 20).write(expanded).size() > 1 << 20);
  PartsList tight(wordy, std::nullopt, 1 << 20);
  thrown_by<std::bad_alloc>([&] { tight.write(expanded); });

  // These 61 lines expand to less than max_bytes, but with no limit that takes over 2 GB.
  PartsList list(doubling_report(20), std::nullopt, 16 << 20);
  EXPECT(listed(list.totals()) == "1048576 A20;");
  thrown_by<std::bad_alloc>([&] { list.write(expanded); });
  EXPECT(listed(PartsList(list.write()).totals()) == "1048576 A20;");
}

static void threads_share_a_list() {
  const PartsList list(cart);
  std::vector<std::thread> threads;
  for (int i = 0; i < 4; i++) {
    threads.emplace_back([&list] {
      for (int round = 0; round < 500; round++) {
        EXPECT(listed(list.totals()) == "4/3 PAINT;32 SPOKE;");
        EXPECT(PartsList(cart).parts().size() == list.parts().size());
      }
    });
  }
  for (auto &thread : threads) thread.join();
}

int main() {
  reads_assemblies_and_totals();
  the_caller_chooses();
  problems_have_their_lines();
  reads_a_table();
  writes_the_list_back();
  leaves_out_zeros_if_asked();
  a_list_outlives_its_report_and_its_copies();
  running_out_of_memory_loses_nothing();
  writing_keeps_to_max_memory();
  threads_share_a_list();
}
