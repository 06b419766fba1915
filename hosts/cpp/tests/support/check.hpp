// How a test fails.
#pragma once

#include <cstdio>
#include <cstdlib>
#include <string>

// Names the scene that's being checked, for the message if it fails.
inline std::string context;

#define CHECK(condition)                                                                         \
  do {                                                                                           \
    if (!(condition)) {                                                                          \
      std::fprintf(stderr, "%s:%d, %s: %s\n", __FILE__, __LINE__, context.c_str(), #condition);  \
      std::exit(1);                                                                              \
    }                                                                                            \
  } while (0)
