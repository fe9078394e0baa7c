// Tests the library as a C++ program sees it.
#include <cmath>
#include <cstdio>
#include <cstdlib>

#include "titration.hpp"

using namespace titration;

#define EXPECT(condition)                                                    \
  do {                                                                       \
    if (!(condition)) {                                                      \
      std::fprintf(stderr, "%s:%d: %s\n", __FILE__, __LINE__, #condition);   \
      std::exit(1);                                                          \
    }                                                                        \
  } while (false)

// This is neutralized by 500 drops. It's stronger than the small caller's vinegar.
static Setup acetic_acid() {
  Rgb white{255, 255, 255}, pink{255, 60, 170};
  return {
      .sample = {weak_acid(0.1, {4.76})},
      .sample_microliters = 25'000,
      .titrant = {strong_base(0.1)},
      .burette_microliters = 50'000,
      .drop_microliters = 50,
      .indicators = {{.pkas = {9.4}, .colors = {white, pink}}},
      .palette = {{"colorless", white}, {"faint pink", {255, 215, 235}}, {"pink", pink}},
  };
}

static std::string refusal_of(const Setup &setup) {
  try {
    Titration lab(setup);
  } catch (const std::invalid_argument &problem) {
    return problem.what();
  }
  return "";
}

static void release_drops(Titration &lab, int count) {
  for (int drop = 0; drop < count; drop++) EXPECT(lab.release_drop());
}

static bool is(const std::optional<Observation> &heard, Kind kind, const std::string &color, const std::string &text) {
  return heard && heard->kind == kind && heard->color == color && heard->text == text;
}

// Returns true if this is the next observation, and then the repeat too.
static bool says(Titration &lab, Kind kind, const std::string &color, const std::string &text) {
  return is(lab.next_observation(), kind, color, text) && is(lab.repeat_observation(), kind, color, text);
}

static std::vector<Kind> kinds_interrupted(const Titration &lab) {
  std::vector kinds{Kind::lasting,    Kind::overtaken, Kind::turning,         Kind::burette_empty,
                    Kind::flash,      Kind::lingering, Kind::faded,           Kind::wide_cloud,
                    Kind::huge_cloud, Kind::reminder,  Kind::past_wide_cloud, Kind::past_huge_cloud};
  std::erase_if(kinds, [&](Kind kind) { return !lab.should_interrupt(kind); });
  return kinds;
}

static bool sounds_like_ph(double hertz, double ph) { return std::abs(7 + 4 * std::log2(hertz / 440) - ph) < 1e-9; }

static void only_whole_drops_are_delivered() {
  Titration lab(acetic_acid());
  EXPECT(lab.release_drop());
  lab.set_flow(100);
  lab.advance(1250);
  EXPECT(lab.drops_released() == 3 && lab.delivered_microliters() == 150);
}

static void the_two_pitches_meet_as_the_flask_is_swirled() {
  Setup setup = acetic_acid();
  setup.sample = {weak_base(0.1, {9.25})};
  setup.titrant = {strong_acid(0.1)};
  Titration lab(setup);
  Pitches before = lab.pitches();

  lab.release_drop();
  EXPECT(lab.pitches().flask == before.flask && lab.pitches().patch < before.patch);

  lab.set_swirl(Swirl::vigorous);
  lab.advance(5000);
  EXPECT(lab.pitches().flask == lab.pitches().patch);
}

static void the_end_point_is_announced_at_its_drop() {
  Titration lab(acetic_acid());
  EXPECT(lab.flask_color() == "colorless");

  lab.set_swirl(Swirl::gentle);
  std::optional<Observation> heard;
  while (!(heard && heard->kind == Kind::lasting) && lab.release_drop()) {
    lab.advance(10'000);
    heard = lab.next_observation();
  }

  EXPECT(lab.delivered_microliters() == 25'000);
  EXPECT(heard->color == "faint pink" && heard->text == "Now faint pink, and it stays.");
  EXPECT(!lab.next_observation());
}

static void the_glassware_has_the_sizes_that_were_asked_for() {
  Setup setup = acetic_acid();
  setup.sample_microliters = 1000;
  setup.burette_microliters = 3010;
  setup.drop_microliters = 30;
  Titration lab(setup);
  while (lab.flask_color() == "colorless" && lab.release_drop()) lab.advance(600'000);
  EXPECT(lab.drops_released() == 34 && lab.delivered_microliters() == 1020);

  release_drops(lab, 66);
  EXPECT(!lab.release_drop() && lab.delivered_microliters() == 3000);
}

static void the_end_point_interrupts_a_flash() {
  Titration lab(acetic_acid());
  release_drops(lab, 510);
  EXPECT(lab.next_observation()->kind == Kind::flash && !lab.should_interrupt(Kind::flash));

  lab.advance(60'000);
  EXPECT(lab.should_interrupt(Kind::flash) && !lab.should_interrupt(Kind::lasting));
  EXPECT(lab.next_observation()->text == "Now pink, and it stays.");
}

static void each_kind_comes_with_its_own_color_and_words() {
  Titration lab(acetic_acid());
  release_drops(lab, 499);
  EXPECT(says(lab, Kind::flash, "faint pink", "Flashes faint pink."));  // The fifth drop neutralized the patch.
  lab.advance(1500);
  EXPECT(kinds_interrupted(lab).empty());
  EXPECT(says(lab, Kind::lingering, "pink", "Patch lingering, pink."));
  lab.set_swirl(Swirl::gentle);
  lab.advance(10'000);
  EXPECT(says(lab, Kind::faded, "colorless", "Patch gone, still colorless."));

  release_drops(lab, 1);
  lab.advance(10'000);
  EXPECT(kinds_interrupted(lab) == std::vector({Kind::turning, Kind::flash, Kind::lingering, Kind::faded,
                                                Kind::wide_cloud, Kind::huge_cloud, Kind::reminder,
                                                Kind::past_wide_cloud, Kind::past_huge_cloud}));

  release_drops(lab, 500);
  EXPECT(!lab.release_drop() && lab.flask_color() == "faint pink");
  EXPECT(says(lab, Kind::overtaken, "faint pink", "Earlier, it was all faint pink."));
  EXPECT(says(lab, Kind::burette_empty, "faint pink", "The burette is empty."));
  lab.advance(10'000);
  EXPECT(says(lab, Kind::lasting, "pink", "Now pink, and it stays."));

  Titration overshot(acetic_acid());
  release_drops(overshot, 501);
  for (int ms = 0; ms < 100'000 && overshot.flask_color() == "colorless"; ms += 10) overshot.advance(10);
  EXPECT(kinds_interrupted(overshot) == std::vector({Kind::flash, Kind::lingering, Kind::faded,
                                                     Kind::wide_cloud, Kind::huge_cloud, Kind::reminder,
                                                     Kind::past_wide_cloud, Kind::past_huge_cloud}));
  EXPECT(says(overshot, Kind::turning, "faint pink", "Turning faint pink."));
}

static void guidance_tells_each_size_of_cloud() {
  Titration lab(acetic_acid());
  release_drops(lab, 495);
  lab.advance(600'000);
  EXPECT(lab.cloud_size() == CloudSize::none);

  release_drops(lab, 1);
  EXPECT(lab.cloud_size() == CloudSize::wide && !lab.should_interrupt(Kind::flash));
  lab.set_guidance(true);
  EXPECT(lab.should_interrupt(Kind::flash) && !lab.should_interrupt(Kind::wide_cloud));
  EXPECT(says(lab, Kind::wide_cloud, "pink", "Wide cloud, pink."));

  release_drops(lab, 1);
  EXPECT(lab.should_interrupt(Kind::wide_cloud) && !lab.should_interrupt(Kind::huge_cloud));
  EXPECT(is(lab.repeat_observation(), Kind::past_wide_cloud, "pink", "Earlier, a wide cloud, pink."));
  EXPECT(says(lab, Kind::huge_cloud, "pink", "Huge cloud, pink."));

  lab.set_guidance(false);
  release_drops(lab, 1);
  EXPECT(lab.cloud_size() == CloudSize::huge && !lab.next_observation());

  lab.advance(600'000);
  EXPECT(is(lab.repeat_observation(), Kind::past_huge_cloud, "pink", "Earlier, a huge cloud, pink."));
}

static void guidance_reminds_the_student_to_swirl() {
  Titration lab(acetic_acid());
  lab.set_guidance(true);
  release_drops(lab, 10);
  lab.advance(3000);
  EXPECT(says(lab, Kind::lingering, "pink", "Patch lingering, pink."));
  EXPECT(says(lab, Kind::reminder, "colorless", "Swirl the flask."));
  EXPECT(lab.cloud_size() == CloudSize::patch && !lab.should_interrupt(Kind::reminder));
}

static void a_repeat_waits_for_news_and_never_calls_a_doomed_color_lasting() {
  Titration lab(acetic_acid());
  release_drops(lab, 500);
  lab.advance(600'000);
  EXPECT(!lab.repeat_observation());
  EXPECT(says(lab, Kind::lasting, "faint pink", "Now faint pink, and it stays."));

  release_drops(lab, 1);
  EXPECT(is(lab.repeat_observation(), Kind::overtaken, "faint pink", "Earlier, it was all faint pink."));
}

// The burette holds twice what the sample needs, so the color comes when half of it has spread.
static int ms_to_spread_half(Swirl swirl) {
  Titration lab(acetic_acid());
  lab.set_swirl(swirl);
  release_drops(lab, 1000);
  int ms = 0;
  for (; ms < 60'000 && lab.flask_color() == "colorless"; ms++) lab.advance(1);
  return ms;
}

// These are ln 2 of the mixing times in NOTES.md, in whole steps of 10 ms.
static void each_swirl_mixes_at_its_own_speed() {
  EXPECT(ms_to_spread_half(Swirl::still) == 6930);
  EXPECT(ms_to_spread_half(Swirl::gentle) == 420);
  EXPECT(ms_to_spread_half(Swirl::vigorous) == 210);
}

static void each_kind_of_solute_has_its_textbook_ph() {
  std::vector<std::pair<std::vector<Solute>, double>> samples{
      {{}, 7.0},
      {{strong_acid(0.1)}, 1.0},
      {{strong_base(0.1)}, 13.0},
      {{weak_acid(0.1, {4.76})}, 2.9},
      {{weak_base(0.1, {9.25})}, 11.1},
      {{weak_acid(0.1, {2.15, 7.2, 12.35}), strong_base(0.15)}, 7.2},
      {{weak_base(0.1, {6.35, 10.33}), strong_acid(0.05)}, 10.3},
  };
  for (const auto &[sample, ph] : samples) {
    Setup setup = acetic_acid();
    setup.sample = sample;
    EXPECT(sounds_like_ph(Titration(setup).pitches().flask, ph));
  }
}

// The setup is gone before the color is read, so the library has to have kept its own copy.
static void every_indicator_colors_the_flask() {
  Titration lab([] {
    Rgb white{255, 255, 255}, yellow{255, 255, 0}, cyan{0, 255, 255}, green{0, 255, 0};
    Setup setup = acetic_acid();
    setup.indicators = {{.pkas = {7.0}, .colors = {yellow, white}}, {.pkas = {0.0, 7.0}, .colors = {white, cyan, white}}};
    setup.palette = {{"farblos", white}, {"gelb", yellow}, {"türkis", cyan}, {"grün", green}};
    return setup;
  }());
  EXPECT(lab.flask_color() == "grün");
}

static void a_bad_setup_is_explained() {
  Setup setup = acetic_acid();
  setup.sample = {weak_acid(0.1, {})};
  EXPECT(refusal_of(setup) == "the sample has pKas that are missing, impossible or not in rising order");

  setup = acetic_acid();
  setup.drop_microliters = 0;
  EXPECT(refusal_of(setup) == "a drop must have some volume, and fit in the burette");
}

static void a_name_that_is_not_utf8_is_refused() {
  Setup setup = acetic_acid();
  setup.palette[1].name = "ros\xe9";
  EXPECT(refusal_of(setup).find("UTF-8") != std::string::npos);
}

static void the_largest_glassware_empties_in_whole_drops() {
  for (uint32_t drop : {1u, 1000u, UINT32_MAX}) {
    Setup setup = acetic_acid();
    setup.sample_microliters = setup.burette_microliters = UINT32_MAX;
    setup.titrant = {strong_base(0.2)};
    setup.drop_microliters = drop;
    Titration lab(setup);

    lab.set_flow(UINT32_MAX);
    lab.advance(UINT32_MAX);
    EXPECT(lab.drops_released() == UINT32_MAX / drop && lab.delivered_microliters() == UINT32_MAX / drop * drop);
    EXPECT(lab.next_observation()->text == "Now pink, and it stays.");
    EXPECT(lab.repeat_observation()->text == "Now pink, and it stays.");
    EXPECT(lab.next_observation()->kind == Kind::burette_empty);
  }
}

static void the_slowest_trickle_runs_for_hours_in_one_call() {
  Titration lab(acetic_acid());
  lab.set_flow(1);
  lab.set_swirl(Swirl::gentle);
  lab.advance(UINT32_MAX);
  EXPECT(lab.drops_released() == 1000);
  EXPECT(lab.next_observation()->text == "Earlier, it was all faint pink.");
  EXPECT(lab.next_observation()->text == "Now pink, and it stays.");
}

int main() {
  only_whole_drops_are_delivered();
  the_two_pitches_meet_as_the_flask_is_swirled();
  the_end_point_is_announced_at_its_drop();
  the_glassware_has_the_sizes_that_were_asked_for();
  the_end_point_interrupts_a_flash();
  each_kind_comes_with_its_own_color_and_words();
  guidance_tells_each_size_of_cloud();
  guidance_reminds_the_student_to_swirl();
  a_repeat_waits_for_news_and_never_calls_a_doomed_color_lasting();
  each_swirl_mixes_at_its_own_speed();
  each_kind_of_solute_has_its_textbook_ph();
  every_indicator_colors_the_flask();
  a_bad_setup_is_explained();
  a_name_that_is_not_utf8_is_refused();
  the_largest_glassware_empties_in_whole_drops();
  the_slowest_trickle_runs_for_hours_in_one_call();
}
