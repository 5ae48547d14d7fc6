# boardpack
A Stet package that stores board game positions as short keys, and files mirrored and color-swapped positions together.
