// A C++20 wrapper for the library's C interface. titration.h documents each call.
#pragma once

#include <cstdint>
#include <optional>
#include <stdexcept>
#include <string>
#include <utility>
#include <vector>

// Otherwise the C types are hidden, and GCC warns about every class that holds one.
#define STET_HIDES_NOTHING
#include "titration.h"

namespace titration {

enum class Swirl : titration_Swirl {
  still = titration_Swirl_still,
  gentle = titration_Swirl_gentle,
  vigorous = titration_Swirl_vigorous,
};

enum class Kind : titration_Kind {
  lasting = titration_Kind_lasting,
  overtaken = titration_Kind_overtaken,
  turning = titration_Kind_turning,
  burette_empty = titration_Kind_burette_empty,
  flash = titration_Kind_flash,
  lingering = titration_Kind_lingering,
  faded = titration_Kind_faded,
  wide_cloud = titration_Kind_wide_cloud,
  huge_cloud = titration_Kind_huge_cloud,
  reminder = titration_Kind_reminder,
  past_wide_cloud = titration_Kind_past_wide_cloud,
  past_huge_cloud = titration_Kind_past_huge_cloud,
};

enum class CloudSize : titration_CloudSize {
  none = titration_CloudSize_nothing,
  patch = titration_CloudSize_patch,
  wide = titration_CloudSize_wide,
  huge = titration_CloudSize_huge,
};

// `text` is in English. For other wording, build your own from `kind` and `color`.
struct Observation {
  Kind kind;
  std::string color;
  std::string text;
};

using Pitches = titration_Pitches;
using Rgb = titration_Rgb;

struct Solute {
  uint8_t kind;
  double molarity;
  std::vector<double> pkas;
};

inline Solute strong_acid(double molarity) { return {titration_Substance_strong_acid, molarity, {}}; }
inline Solute strong_base(double molarity) { return {titration_Substance_strong_base, molarity, {}}; }

inline Solute weak_acid(double molarity, std::vector<double> pkas) {
  return {titration_Substance_weak_acid, molarity, std::move(pkas)};
}

// The pKas are those of the conjugate acid.
inline Solute weak_base(double molarity, std::vector<double> pkas) {
  return {titration_Substance_weak_base, molarity, std::move(pkas)};
}

struct Indicator {
  std::vector<double> pkas;
  std::vector<Rgb> colors;
};

// The name has to be UTF-8.
struct Swatch {
  std::string name;
  Rgb color;
};

struct Setup {
  std::vector<Solute> sample;
  uint32_t sample_microliters;
  std::vector<Solute> titrant;
  uint32_t burette_microliters;
  uint32_t drop_microliters;
  std::vector<Indicator> indicators;
  std::vector<Swatch> palette;
};

namespace detail {

// Lends a vector to the library, which only reads a list whose capacity is 0.
template <class List, class T>
List lend(const std::vector<T> &items) {
  return {const_cast<T *>(items.data()), items.size(), 0};
}

inline std::vector<titration_Solute> lend_each(const std::vector<Solute> &solutes) {
  std::vector<titration_Solute> lent;
  for (const Solute &solute : solutes) {
    titration_Substance substance{};
    substance.kind = solute.kind;
    auto &pkas = solute.kind == titration_Substance_weak_base ? substance.weak_base : substance.weak_acid;
    pkas = lend<titration_F64List>(solute.pkas);
    lent.push_back({.substance = substance, .molarity = solute.molarity});
  }
  return lent;
}

inline std::vector<titration_Indicator> lend_each(const std::vector<Indicator> &indicators) {
  std::vector<titration_Indicator> lent;
  for (const auto &[pkas, colors] : indicators) {
    lent.push_back({.pkas = lend<titration_F64List>(pkas), .colors = lend<titration_RgbList>(colors)});
  }
  return lent;
}

inline std::vector<titration_Swatch> lend_each(const std::vector<Swatch> &palette) {
  std::vector<titration_Swatch> lent;
  for (const auto &[name, color] : palette) lent.push_back({.name = {name.data(), name.size(), 0}, .color = color});
  return lent;
}

// Copies a text that the library made, and frees it.
inline std::string take(titration_Text text) {
  std::string copy(text.data, text.size);
  titration_drop_Text(&text);
  return copy;
}

inline std::optional<Observation> take_observation(titration_ObservationOrNone given) {
  if (!given.is_some) return std::nullopt;
  std::string text = take(titration_Observation_text(&given.value));
  return Observation{Kind(given.value.kind), take(given.value.color), std::move(text)};
}

}  // namespace detail

// Use each of these from one thread at a time.
class Titration {
 public:
  // Throws std::invalid_argument, with a message for the tutor, if the setup is refused.
  explicit Titration(const Setup &setup) {
    using namespace detail;
    auto sample = lend_each(setup.sample);
    auto titrant = lend_each(setup.titrant);
    auto indicators = lend_each(setup.indicators);
    auto palette = lend_each(setup.palette);
    titration_Setup lent{
        .sample = lend<titration_SoluteList>(sample),
        .sample_microliters = setup.sample_microliters,
        .titrant = lend<titration_SoluteList>(titrant),
        .burette_microliters = setup.burette_microliters,
        .drop_microliters = setup.drop_microliters,
        .indicators = lend<titration_IndicatorList>(indicators),
        .palette = lend<titration_SwatchList>(palette),
    };

    // Without titration_TRY, a name that isn't UTF-8 would abort the program.
    titration_TitrationOrBadSetup made{};
    if (titration_TRY(nullptr, made = titration_Titration_new(&lent)) != titration_RETURNED) {
      throw std::invalid_argument(std::string("the setup can't be read, so check that its names are UTF-8: ") +
                                  titration_stopped());
    }
    if (made.kind == titration_TitrationOrBadSetup_failed) {
      throw std::invalid_argument(take(titration_BadSetup_message(&made.failed)));
    }
    handle_ = made.ok;
  }

  Titration(const Titration &) = delete;
  Titration &operator=(const Titration &) = delete;
  ~Titration() { titration_drop_Titration(&handle_); }

  bool release_drop() { return titration_Titration_release_drop(&handle_); }
  void set_flow(uint32_t microliters_per_second) { titration_Titration_set_flow(&handle_, microliters_per_second); }
  void set_swirl(Swirl swirl) { titration_Titration_set_swirl(&handle_, titration_Swirl(swirl)); }
  void set_guidance(bool is_on) { titration_Titration_set_guidance(&handle_, is_on); }
  void advance(uint32_t milliseconds) { titration_Titration_advance(&handle_, milliseconds); }

  std::optional<Observation> next_observation() {
    return detail::take_observation(titration_Titration_next_observation(&handle_));
  }

  std::optional<Observation> repeat_observation() const {
    return detail::take_observation(titration_Titration_repeat_observation(&handle_));
  }

  bool should_interrupt(Kind speaking) const {
    return titration_Titration_should_interrupt(&handle_, titration_Kind(speaking));
  }

  std::string flask_color() const {
    titration_Str color = titration_Titration_flask_color(&handle_);
    return {color.data, color.size};
  }

  CloudSize cloud_size() const { return CloudSize(titration_Titration_cloud_size(&handle_)); }
  uint32_t drops_released() const { return titration_Titration_drops_released(&handle_); }
  uint32_t delivered_microliters() const { return titration_Titration_delivered_microliters(&handle_); }
  Pitches pitches() const { return titration_Titration_pitches(&handle_); }

 private:
  titration_Titration handle_;
};

}  // namespace titration
