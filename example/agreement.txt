# A made-up agreement. Copy the limits from your own.
clocks: Europe/London
on-call: rest

at most 72h of work in any 7d
at most 224h of work in any 28d
at least 11h of rest in any 24h
at least 35h of rest in any 7d
