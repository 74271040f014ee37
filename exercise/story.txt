Quillfeather sold soup it knew could spoil, staff say

Quillfeather Foods kept shipping canned soup for five weeks after its own tests found faulty seals, say three employees who asked not to be named.

"The recall was costed in March, then shelved," said {A: a woman who works in Finance}.

{B: A technician at Riverside} described being told to retest one batch until it passed.

{A: The accountant, 42, kept a copy of the memo.} "Somebody had to," {A: she said}.

The company said in a statement that it "acted as soon as the facts were clear." {B: The technician, who is in his thirties, disputed that.}

A supervisor in Shipping with 20 years of service said that the trucks left on time throughout. The supervisor, who is 57 years old, signed for many of them.

{A: The accountant has worked at the company for twelve years, and fears being fired.}
