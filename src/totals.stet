// The figures that replies, announcements and the paper all give in the same words.
must not panic

import ./cast { Person }
import ./town { Town }

pub fn mended(count: Int) -> Text { "Troubles mended: {count} of {Person.all.size}." }

pub fn progress(town: Town) -> Text { mended(town.friendships.all.size) }

pub fn complaints(town: Town) -> Text { "Complaints: {town.complaints}." }

pub fn countdown(steps: Int) -> Text { "Midnight is {steps.with_noun("step", "steps")} away." }
