// Tests the library as a C++ program sees it.
#include <cstdio>
#include <cstdlib>

#include "titration.hpp"

using namespace titration;

#define EXPECT(condition)                                                    \
  do {                                                                       \
    if (!(condition)) {                                                      \
      std::fprintf(stderr, "%s:%d: %s\n", __FILE__, __LINE__, #condition);   \
      std::exit(1);                                                          \
    }                                                                        \
  } while (false)

// This is neutralized by 500 drops.
static Setup vinegar() {
  Rgb white{255, 255, 255}, pink{255, 60, 170};
  return {
      .sample = {weak_acid(0.1, {4.76})},
      .sample_microliters = 25'000,
      .titrant = {strong_base(0.1)},
      .burette_microliters = 50'000,
      .drop_microliters = 50,
      .indicators = {{.pkas = {9.4}, .colors = {white, pink}}},
      .palette = {{"colorless", white}, {"faint pink", {255, 215, 235}}, {"pink", pink}},
  };
}

static std::string refusal_of(const Setup &setup) {
  try {
    Titration lab(setup);
  } catch (const std::invalid_argument &problem) {
    return problem.what();
  }
  return "";
}

static void only_whole_drops_are_delivered() {
  Titration lab(vinegar());
  EXPECT(lab.release_drop());
  lab.set_flow(100);
  lab.advance(1250);
  EXPECT(lab.drops_released() == 3 && lab.delivered_microliters() == 150);
}

static void the_two_pitches_meet_as_the_flask_is_swirled() {
  Setup setup = vinegar();
  setup.sample = {weak_base(0.1, {9.25})};
  setup.titrant = {strong_acid(0.1)};
  Titration lab(setup);
  Pitches before = lab.pitches();

  lab.release_drop();
  EXPECT(lab.pitches().flask == before.flask && lab.pitches().patch < before.patch);

  lab.set_swirl(Swirl::vigorous);
  lab.advance(5000);
  EXPECT(lab.pitches().flask == lab.pitches().patch);
}

static void the_end_point_is_announced_at_its_drop() {
  Titration lab(vinegar());
  EXPECT(lab.flask_color() == "colorless");

  lab.set_swirl(Swirl::gentle);
  std::optional<Observation> heard;
  while (!(heard && heard->kind == Kind::lasting) && lab.release_drop()) {
    lab.advance(10'000);
    heard = lab.next_observation();
  }

  EXPECT(lab.delivered_microliters() == 25'000);
  EXPECT(heard->color == "faint pink" && heard->text == "Now faint pink, and it stays.");
  EXPECT(!lab.next_observation());
}

static void the_end_point_interrupts_a_flash() {
  Titration lab(vinegar());
  for (int drop = 0; drop < 510; drop++) lab.release_drop();
  EXPECT(lab.next_observation()->kind == Kind::flash && !lab.should_interrupt(Kind::flash));

  lab.advance(60'000);
  EXPECT(lab.should_interrupt(Kind::flash) && !lab.should_interrupt(Kind::lasting));
  EXPECT(lab.next_observation()->text == "Now pink, and it stays.");
}

static void a_bad_setup_is_explained() {
  Setup setup = vinegar();
  setup.sample = {weak_acid(0.1, {})};
  EXPECT(refusal_of(setup) == "the sample has pKas that are missing, impossible or not in rising order");

  setup = vinegar();
  setup.drop_microliters = 0;
  EXPECT(refusal_of(setup) == "a drop must have some volume, and fit in the burette");
}

static void a_name_that_is_not_utf8_is_refused() {
  Setup setup = vinegar();
  setup.palette[1].name = "ros\xe9";
  EXPECT(refusal_of(setup).find("UTF-8") != std::string::npos);
}

static void the_largest_glassware_empties_in_whole_drops() {
  for (uint32_t drop : {1u, 1000u, UINT32_MAX}) {
    Setup setup = vinegar();
    setup.sample_microliters = setup.burette_microliters = UINT32_MAX;
    setup.titrant = {strong_base(0.2)};
    setup.drop_microliters = drop;
    Titration lab(setup);

    lab.set_flow(UINT32_MAX);
    lab.advance(UINT32_MAX);
    EXPECT(lab.drops_released() == UINT32_MAX / drop && lab.delivered_microliters() == UINT32_MAX / drop * drop);
    EXPECT(lab.next_observation()->text == "Now pink, and it stays.");
    EXPECT(lab.next_observation()->kind == Kind::burette_empty);
  }
}

static void the_slowest_trickle_runs_for_hours_in_one_call() {
  Titration lab(vinegar());
  lab.set_flow(1);
  lab.set_swirl(Swirl::gentle);
  lab.advance(UINT32_MAX);
  EXPECT(lab.drops_released() == 1000);
  EXPECT(lab.next_observation()->text == "Earlier, it was all faint pink.");
  EXPECT(lab.next_observation()->text == "Now pink, and it stays.");
}

int main() {
  only_whole_drops_are_delivered();
  the_two_pitches_meet_as_the_flask_is_swirled();
  the_end_point_is_announced_at_its_drop();
  the_end_point_interrupts_a_flash();
  a_bad_setup_is_explained();
  a_name_that_is_not_utf8_is_refused();
  the_largest_glassware_empties_in_whole_drops();
  the_slowest_trickle_runs_for_hours_in_one_call();
}
