// Two tides take a day and a night, and the sky keeps the time.
import math { pi }
import ./layout { Layout }
import ./tides { Hour }

// A game starts two hours after sunrise.
const sunrise = -2
const daylight_hours = 14
const night_hours = 10

pub type Light = morning | noon | evening | twilight | night

pub table light_at(hour: Hour) -> Light {
  0..=2 or 23..=24   => :morning
  3..=8              => :noon
  9..=10             => :evening
  11..=12 or 21..=22 => :twilight
  else               => :night
}

pub view Sky(layout: Layout, hour: Hour) {
  live since_sunrise = (hour - sunrise) % (daylight_hours + night_hours)

  <defs>
    <linearGradient id="air" x2="0" y2="1">
      <stop class="zenith" offset="0"/>
      <stop class="horizon" offset="0.8"/>
    </linearGradient>
    <pattern id="stars" width="310" height="90" patternUnits="userSpaceOnUse">
      <path class="star" d="M20 14h0M74 38h0M118 9h0M150 52h0M193 24h0M241 44h0M282 12h0M45 66h0"/>
    </pattern>
  </defs>
  <rect fill="url(#air)" width="100%" height={layout.deck_y()}/>
  <rect class="stars" fill="url(#stars)" width="100%" height={layout.deck_y()}/>
  if @since_sunrise < daylight_hours {
    <Orbit layout={layout} progress={F64(@since_sunrise) / F64(daylight_hours)}>
      <circle class="sun" r="12"/>
    </Orbit>
  } else {
    <Orbit layout={layout} progress={F64(@since_sunrise - daylight_hours) / F64(night_hours)}>
      <path class="moon" d="M2 -11a11 11 0 1 0 8 17a10 10 0 0 1 -8 -17z"/>
    </Orbit>
  }
  <path class="gulls" d="M{layout.width * 0.6} 20q5 -5 9 1q4 -6 9 -2m14 9q4 -4 7 1q3 -5 7 -2"/>
}

// `progress` goes from 0 as it rises to 1 as it sets.
view Orbit(layout: Layout, progress: F64, children: view()) {
  live x = layout.width * (0.06 + 0.88 * progress)
  live y = layout.deck_y() * (0.42 - 0.24 * (pi * progress).sin())

  <g class="orbit" style.translate="{@x}px {@y}px" style.scale={layout.deck_y() / 110.0}>
    children()
  </g>
}
