part of audit

// A move keeps the size that the box had before it, and so the one that the last resize left.
proof fn stays_fair(level: Level, before: Known, after: Known, size: Offset) {
  require before.is_fair(level, size), after.is_fair(level, before.size())
  claim after.is_fair(level, size)

  geometry.same_motion(after.size().motion(), before.size().motion(), size.motion())
}
