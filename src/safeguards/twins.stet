// Keeps a twin from hiding ink that appeared or vanished in pushed rows.
//
// Those rows are compared with others, so ink can seem to come or go where no pixel differs. Such a
// change counts nothing, and a block that has such an end may not have moved. The truth is at the
// far end of the moves that link the ink with its twins, where a pixel does differ.
import ../comparison { Comparison }
import ../regions { Finding }
import ./chains { Chains }
import ./hidden_ink { with_hidden_content }
import ./links { Account }
import ./revisions { are_revised }
import ./split_blocks { with_blocks_rejoined }

pub fn with_twins_traced(
  findings: [Finding],
  comparison: Comparison,
  panes: [Account] = [],
) -> List<Finding> {
  claim if every each in findings { each.push == 0 } { result == findings }
  claim are_revised(result, findings, comparison)

  if findings.all(each => each.push == 0) { return copy findings }

  // Each half of a split block has a loose end, which the second step would make content.
  rejoined = with_blocks_rejoined(Chains(findings, comparison, panes))
  with_hidden_content(Chains(rejoined, comparison, panes))
}
