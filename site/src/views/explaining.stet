import widgets/toasts

// A finger gets no tooltip, so pressing something that's closed gives the same words in a toast.
pub fn explain(explanation: Str) { toasts.show(explanation, duration: 8s) }
