// The rules in a few sentences, and the shortcuts.
import widgets/shortcuts
import ../commands
import ./parts { Modal }

pub view Help() {
  <Modal title="How it works">
    <p>
      "Many bugs need two things at once, such as Windows and a proxy. A few testers can't try every setup, "
      "but if they're well chosen, they can try most " <b>"pairs"</b> " of traits."
    </p>
    <p>
      "A pair with no active tester is a " <b>"gap"</b> ". It's " <b>"open"</b>
      " until someone who has it is invited, and only confirmed once they're active."
    </p>
    <p>
      "Someone with several answers in a category has every pair of their traits. If they don't use two "
      "of them together, open their card and " <b>"strike out"</b> " that pair."
    </p>
    <p>
      "Inviting someone moves their card and holds a place. It sends no email, so copy the addresses "
      "from the top of the Invited lane."
    </p>
    <p>
      "If you've promised someone an invitation, " <b>"pin"</b> " them from their card. "
      "They go first, and the other suggestions are chosen around them."
    </p>
    <section>
      <h3>"Shortcuts"</h3>
      <shortcuts.Sheet commands={commands.all}/>
    </section>
  </Modal>
}
