// Small controls that several panels share.
import ../rules/scan_result { ScanResult }
import ../rules/verdict { Verdict }

pub view IconButton(label: Str, children: view(), ...button) {
  <button type="button" class="ghost icon" aria-label={label} data-tip={label} ...>
    children()
  </button>
}

pub view MsField(label: Str, ms: Int, on.set: Int) {
  <label>
    {label}
    <span class="input ms-field">
      <input inputmode="numeric" aria-label={label} value={ms} on.change={on.set(value)}/>
      <span>"ms"</span>
    </span>
  </label>
}

pub view VerdictBadge(verdict: Verdict) {
  <span
    class="badge"
    class.danger={verdict.is_confusable}
    class.warning={verdict == :close}
    class.success={verdict == :clear}
  >
    {verdict.label}
  </span>
}

pub view ResultBadge(result: ScanResult) {
  <span
    class="badge"
    class.danger={result == :confusable}
    class.warning={result is :unnoticed | :close}
    class.success={result == :clear}
  >
    {result.label}
  </span>
}
