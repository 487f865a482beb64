part of plan

proof fn close_to_larger(shown: F64, due: F64, least: F64) {
  require 0.0 <= shown <= 1.0, (shown - due).abs() <= 1e-12, -1.0 <= least <= 1.0, due >= least
  claim shown >= least - 2e-12
}
