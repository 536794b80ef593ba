# Restaurant shift rota

A library that a Rust scheduling program calls. SPEC.md says what it's for.
