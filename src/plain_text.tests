test gap_line {
  :no_loss_table(gaps.NoLossTable { band: "UHF" })           => "the loss tables don't cover all of UHF"
  :too_close(gaps.TooClose { device: "pump", dish: "east" }) => "pump is closer to dish east than a loss table reaches"
}
