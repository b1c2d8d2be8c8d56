const c_major = Scale { signature: 0 }

expect within(28, 32, c_major) == [[32, 31, 30, 29, 28]]
expect within(28, 39, c_major) == [[32, 31, 30, 29, 28], [39, 38, 37, 36, 35]]
expect within(28, 39, Scale { signature: 1, is_minor: true }) == [[34, 33, 32, 31, 30]]
expect within(29, 38, c_major).is_empty()
expect within(0, 0, c_major).is_empty()
