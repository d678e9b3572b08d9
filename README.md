# Last Car Aboard

A packing duel on a ferry deck, played in a terminal against the computer. SPEC.md has the brief.
