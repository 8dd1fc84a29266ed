import ./samples { at }

expect at(3.0, -4.0, 12.0).length() == 13.0
expect at(3.0, -4.0, 12.0).length_across() == 5.0
