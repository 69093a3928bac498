# Combing the Page

An erasure poetry partner for the terminal. SPEC.md says what it's for.
