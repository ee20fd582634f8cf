// Lemmas about the ways of hiding.

part of edgebars
