// Runs on cards whose seeds were chosen for their unlucky stalls.
import server/scenarios
import ../fixtures { block_layout, hybrid_layout, modest_budget, page_layout }
import ../main { with_tool }
import ./helpers { compare_with_itself }

// With these seeds, all 28 of the calibration's writes stall.
test "a card whose opening stalled isn't taken for another" with scenarios {
  with_tool(() => {
    seed = each(1_183_356_798, 1_004_048_852)
    result = compare_with_itself(hybrid_layout(128, 4), 50, seed, modest_budget)
    expect result.exit_code != 1 and not result.stdout.contains("mapping style     page")
  })
}

// With the first seed, 26 of the calibration's writes stall, and with the second, all of them.
test "a card whose opening stalled is still found in few writes" with scenarios {
  with_tool(() => {
    hidden = block_layout(4096, 4)
    expect compare_with_itself(hidden, 50, each(61_960, 683_830_660), 1000).exit_code == 0
  })
}

// These budgets run out just as some stalls have fallen evenly, like a smaller block's erases.
test "stalls that happen to line up don't make a card differ from itself" with scenarios {
  with_tool(() => {
    (block_kib, stall_percent, seed, budget) =
      each((16_384, 50, 680_863, 2818), (16_384, 50, 1_196_590, 594), (12_288, 25, 6_074_017, 145))

    hidden = page_layout(block_kib)
    expect compare_with_itself(hidden, stall_percent, seed, budget).exit_code == 3
  })
}
