// Finds which of a node's calls a request adopts, when it comes from a new parent. Custody decides
// whether it may, and this chooses among those that it may, without trying every call on the node.
import ./call { Call }
import ./context { Context }
import ./protocol { CallId, NodeName, Request, Restarts, Task }
import ./succession { is_from_replacement }

type Calls = Map<CallId, Call>

// There's an index for each kind of adopter, since a node learns of the two at different times.
pub type OrphanFinder {
  // A host isn't told that a parent was given up on, so with failover on this has every running
  // call, from `add` until `remove`.
  for_replacements: Map<Task, Set<CallId>> = Map(),
  // A parent is known to be dead only on news of a restart, so this is a snapshot from the last
  // such news, and some of its calls may have ended or been adopted since. It's by the parent's
  // node and the task, in order of deadline and then of starting.
  for_restarted_callers: Map<(NodeName, Task), List<CallId>> = Map(),
}

pub fn OrphanFinder.new() -> OrphanFinder { OrphanFinder {} }

pub fn OrphanFinder.add(edit self, id: CallId, task: Task) {
  @for_replacements.get_or_insert(task, Set()).add(id)
}

pub fn OrphanFinder.remove(edit self, id: CallId, task: Task) {
  if edit @for_replacements.get(task) is some(ids) { ids.swap_remove(id) }
}

pub fn OrphanFinder.note_restart(edit self, calls: Calls, restarts: Restarts) {
  @for_restarted_callers.clear()
  for id, call in calls {
    Request { link, task, .. } = call.custody.request
    if restarts.has_killed(link.parent) {
      @for_restarted_callers.get_or_insert((link.parent.node, task), []).push(id)
    }
  }

  for _, edit ids in @for_restarted_callers {
    ids.sort_by(id => (calls[id].custody.request.deadline, id.serial))
  }
}

// An orphan of a call that the sender replaces comes first. Of either kind, the latest deadline
// that fits is taken, which leaves the others for more urgent callers.
pub fn OrphanFinder.take_for(
  edit self,
  request: Request,
  calls: Calls,
  context: Context,
) -> CallId? {
  claim if result is some(id) { can_adopt(request, id, calls, context) }

  @for_replacement(request, calls, context) else @for_restarted_caller(request, calls, context)
}

fn OrphanFinder.for_replacement(self, request: Request, calls: Calls, context: Context) -> CallId? {
  claim if result is some(id) { can_adopt(request, id, calls, context) }

  caller = try request.caller
  if caller.predecessors.is_empty() { return none }
  orphans = (try @for_replacements.get(request.task)).filter_map(id => {
    custody = calls[id].custody
    fits = custody.can_adopt(request, context.restarts, context.now)
      and is_from_replacement(request, custody.request)
    if fits { id } else { none }
  })

  orphans.max_by(id => calls[id].custody.request.deadline)
}

// Of those with one deadline it takes the newest, as the caller expects in `Offers.take_best`.
fn OrphanFinder.for_restarted_caller(
  edit self,
  request: Request,
  calls: Calls,
  context: Context,
) -> CallId? {
  claim if result is some(id) { can_adopt(request, id, calls, context) }

  edit ids = @for_restarted_callers.get((request.link.parent.node, request.task)) else return none
  while ids.last() is some(last) and not calls.has(last) { ids.pop() }

  index = try ids.find_last_where(id => can_adopt(request, id, calls, context))
  ids.remove(index)
}

fn can_adopt(request: Request, id: CallId, calls: Calls, context: Context) -> Bool {
  calls.get(id) is some(call) and call.custody.can_adopt(request, context.restarts, context.now)
}
