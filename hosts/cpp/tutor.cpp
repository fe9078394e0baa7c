// A small stand-in for the tutor's program. It reads the student's keys from standard input, and
// prints what they'd hear. Its time is simulated, so the same keys always give the same lesson.
//
//   d  release a drop      f  open the tap fully     t  let it trickle    c  close it
//   s  swirl gently        v  swirl vigorously       h  hold still
//   r  read the burette    p  play the two tones     .  wait a second
//   g  switch guidance     a  hear it again          z  ask for the cloud's size
//
// A number before a key presses it that often, so "30." waits for half a minute.
#include <algorithm>
#include <cctype>
#include <cstdio>

#include "titration.hpp"

using namespace titration;

// Diluted vinegar, whose strength the student has to find, with phenolphthalein.
static Setup vinegar() {
  Rgb white{255, 255, 255}, faint_pink{255, 215, 235}, pink{255, 60, 170};
  return {
      .sample = {weak_acid(0.0836, {4.76})},
      .sample_microliters = 25'000,
      .titrant = {strong_base(0.1)},
      .burette_microliters = 50'000,
      .drop_microliters = 50,
      .indicators = {{.pkas = {9.4}, .colors = {white, pink}}},
      .palette = {{"colorless", white}, {"faint pink", faint_pink}, {"pink", pink}},
  };
}

static std::string name_of(CloudSize size) {
  switch (size) {
    case CloudSize::none: break;
    case CloudSize::patch: return "patch";
    case CloudSize::wide: return "wide";
    case CloudSize::huge: return "huge";
  }
  return "none";
}

class Lesson {
 public:
  Lesson() { print("The flask is " + lab_.flask_color() + "."); }

  // Returns false if the key means nothing.
  bool press(int key) {
    switch (key) {
      case 'd': lab_.release_drop(); break;
      case 'f': lab_.set_flow(500); break;
      case 't': lab_.set_flow(50); break;
      case 'c': lab_.set_flow(0); break;
      case 's': lab_.set_swirl(Swirl::gentle); break;
      case 'v': lab_.set_swirl(Swirl::vigorous); break;
      case 'h': lab_.set_swirl(Swirl::still); break;
      case 'r': read_burette(); break;
      case 'p': play_tones(); break;
      case 'g': switch_guidance(); break;
      case 'a': speak_again(); break;
      case 'z': print("[size: " + name_of(lab_.cloud_size()) + "]"); break;
      case '.': for (int frame = 0; frame < 1000 / frame_ms; frame++) run_frame(); break;
      default: return false;
    }
    return true;
  }

  void finish_speaking() {
    do run_frame();
    while (now_ms_ < speech_ends_ms_);
  }

 private:
  static constexpr int frame_ms = 20;
  static constexpr int ms_per_word = 300;

  // This is the loop that a real program needs too. Speech comes last, so that a frame which ends in
  // silence has left nothing unsaid.
  void run_frame() {
    lab_.advance(frame_ms);
    now_ms_ += frame_ms;
    if (now_ms_ >= speech_ends_ms_ || lab_.should_interrupt(speaking_)) {
      if (auto observation = lab_.next_observation()) speak(*observation);
    }
  }

  void speak(const Observation &observation) {
    print(observation.text + (now_ms_ < speech_ends_ms_ ? " (interrupting)" : ""));
    speaking_ = observation.kind;
    speech_ends_ms_ = now_ms_ + ms_per_word * (1 + std::ranges::count(observation.text, ' '));
  }

  void speak_again() {
    if (auto observation = lab_.repeat_observation()) speak(*observation);
    else print("[nothing to repeat]");
  }

  void switch_guidance() {
    is_guided_ = !is_guided_;
    lab_.set_guidance(is_guided_);
    print(is_guided_ ? "[guidance on]" : "[guidance off]");
  }

  void read_burette() const {
    char line[64];
    std::snprintf(line, sizeof line, "[%.2f mL in %u drops]", lab_.delivered_microliters() / 1000.0,
                  lab_.drops_released());
    print(line);
  }

  void play_tones() const {
    char line[64];
    std::snprintf(line, sizeof line, "[flask %.0f Hz, patch %.0f Hz]", lab_.pitches().flask, lab_.pitches().patch);
    print(line);
  }

  void print(const std::string &line) const {
    std::printf("%5.1f s  %s\n", now_ms_ / 1000.0, line.c_str());
    std::fflush(stdout);
  }

  Titration lab_{vinegar()};
  bool is_guided_ = false;
  int64_t now_ms_ = 0;
  int64_t speech_ends_ms_ = 0;
  Kind speaking_ = Kind::flash;
};

int main() {
  Lesson lesson;
  for (int key; (key = std::getchar()) != EOF;) {
    if (std::isspace(key)) continue;

    unsigned repeats = 1;
    if (std::isdigit(key)) {
      std::ungetc(key, stdin);
      if (std::scanf("%9u", &repeats) != 1) return 2;
      key = std::getchar();
    }

    for (; repeats > 0; repeats--) {
      if (lesson.press(key)) continue;
      std::fputs("The keys are d, f, t, c, s, v, h, r, p, g, a, z and a period.\n", stderr);
      return 2;
    }
  }

  lesson.finish_speaking();
}
