// The dialog that asks before a booking is canceled or a request is withdrawn.
import ../../src/state { Caption }
import ./parts { DangerButtons, Field, TitledDialog }

// A supervisor may give a reason, which `student` is told. Anyone else is giving up their own, and
// is shown the `consequence`.
pub view GiveUpDialog(
  title: Str,
  subtitle: Str,
  submit: Str,
  is_supervisor: Bool,
  student: Str,
  consequence: Str,
  sample_reason: Str? = none,
  on.confirm: Caption,
  on.close,
) {
  fn confirm(reason: Caption) {
    await on.confirm(reason)
    await on.close()
  }

  <TitledDialog title={title} subtitle={subtitle} on.close={on.close()}>
    <form on.submit={await confirm(form)}>
      if is_supervisor {
        <Field label="Reason (optional)" name="reason" placeholder={sample_reason}/>
        <p class="muted">"{student} will be told."</p>
      } else {
        <input type="hidden" name="reason" value=""/>
        <p>{consequence}</p>
      }
      <DangerButtons submit={submit} on.cancel={on.close()}/>
    </form>
  </TitledDialog>
}
