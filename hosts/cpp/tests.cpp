// Tests the library as a C++ program sees it.
#include <cstdio>
#include <cstdlib>

#include "titration.hpp"

using namespace titration;

#define EXPECT(condition)                                                    \
  do {                                                                       \
    if (!(condition)) {                                                      \
      std::fprintf(stderr, "%s:%d: %s\n", __FILE__, __LINE__, #condition);   \
      std::exit(1);                                                          \
    }                                                                        \
  } while (false)

// This is neutralized by 500 drops.
static Setup vinegar() {
  return {
      .sample = {weak_acid(0.1, {4.76})},
      .sample_microliters = 25'000,
      .titrant = {strong_base(0.1)},
      .burette_microliters = 50'000,
      .drop_microliters = 50,
  };
}

static std::string refusal_of(const Setup &setup) {
  try {
    Titration lab(setup);
  } catch (const std::invalid_argument &problem) {
    return problem.what();
  }
  return "";
}

static void only_whole_drops_are_delivered() {
  Titration lab(vinegar());
  EXPECT(lab.release_drop());
  lab.set_flow(100);
  lab.advance(1250);
  EXPECT(lab.drops_released() == 3 && lab.delivered_microliters() == 150);
}

static void the_two_pitches_meet_as_the_flask_is_swirled() {
  Setup setup = vinegar();
  setup.sample = {weak_base(0.1, {9.25})};
  setup.titrant = {strong_acid(0.1)};
  Titration lab(setup);
  Pitches before = lab.pitches();

  lab.release_drop();
  EXPECT(lab.pitches().flask == before.flask && lab.pitches().patch < before.patch);

  lab.set_swirl(Swirl::vigorous);
  lab.advance(5000);
  EXPECT(lab.pitches().flask == lab.pitches().patch);
}

static void a_bad_setup_is_explained() {
  Setup setup = vinegar();
  setup.sample = {weak_acid(0.1, {})};
  EXPECT(refusal_of(setup) == "the sample has pKas that are missing, impossible or not in rising order");

  setup = vinegar();
  setup.drop_microliters = 0;
  EXPECT(refusal_of(setup) == "a drop must have some volume, and fit in the burette");
}

int main() {
  only_whole_drops_are_delivered();
  the_two_pitches_meet_as_the_flask_is_swirled();
  a_bad_setup_is_explained();
}
