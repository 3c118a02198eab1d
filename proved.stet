// The rules that are about more than one call. Each file here states one, with the terms that it
// needs, and rules/working/ has the proofs.
//
// `stet add` only gives a user the rules that this file imports, so list any new one here.
import ./rules/handler_runs_until_its_return
import ./rules/no_raise_is_lost
import ./rules/repeating_only_saves_fetches
import ./rules/spilling_changes_no_result
import ./rules/stalls_end
import ./rules/tidy_handlers_change_no_result
import ./rules/urgent_request_is_answered
