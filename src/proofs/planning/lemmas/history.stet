// How a day's history grows, one fair offer at a time.
part of rotation

proof fn starts_fairly(first: Books) {
  claim leads_fairly(first, first)

  is_a_history(History { steps: [] }, first, first)
}

proof fn goes_on_fairly(first: Books, step: Step) {
  require leads_fairly(first, step.before), step.is_fair()
  claim leads_fairly(first, step.after)

  unfold leads_fairly(first, step.before)
  prove every history: History {
    if history.leads(first, step.before) { leads_fairly(first, step.after) }
  } by {
    prove (history.steps + [step])[..history.steps.size] == history.steps
    is_a_history(History { steps: history.steps + [step] }, first, step.after)
  }
}

proof fn is_a_history(history: History, first: Books, last: Books) {
  require history.leads(first, last)
  claim leads_fairly(first, last)
}
