# Notes

## Open questions
- Should another seed bring another cabbage or another yard? We took it to mean only other weather.
  The cabbage and the crocks' depths never change, so that two winters can be compared.

## Rules that must always hold
1. Crocks that get the same warmth grow exactly the same veins, in any winter.
2. A riper cabbage contains every branch of a less ripe one.
3. Veins never cross, whatever rules I give.
4. Veins never leave their leaf, whatever rules I give.
5. I can trace any twig to its cause: it's part of a whole copy of one picture in the margin, in
   that picture's ink, and the microbes take over in turn: fork, curl, feather.
6. In every winter, one crock is half frozen and nearly bare, one is beneath a drift, and a snug one
   fills with lace. More earth or snow over a crock never makes it colder.
7. The same seed and rules always give the same print.
