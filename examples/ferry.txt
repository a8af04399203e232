title: The Ferrywoman of Greywater
// A conversation as a modder might inherit it, with two faults left in.

== hail: Odda
Mind the third plank, it's mostly opinion. You'll be wanting the far bank?
> If the boat's going. -> civil
> [Intimidate] You'll take me now, old woman. -> rude
> No, just looking at the river. -> looking

== civil: Odda
It goes when I do, and I go when the fog thins. Sit. Ask what you're burning to ask.
-> menu

== rude: Odda
I've drowned better men than you by accident.
> I'm sorry. It's been a long road. -> menu
> Was that a threat? -> threat

== threat: Odda
It was a weather report. Sit down.
-> menu

== looking: Odda
It's looking back. Best come away from the edge.
-> menu

== menu: Odda
Well? The fog won't last, and nor will my patience.
> What's on the other side? -> far_bank
> Who else has crossed lately? -> travellers
> Why is there a bell on the boat? -> bell
> Have you anything to sell? -> shop
> Fancy a game of riddles? -> riddle
> I'm ready to cross. -> fare

== far_bank: Odda
Reeds, then a causeway, then Saint Ilse's abbey. What's left of it.
> What happened to the abbey? -> abbey
> Is the causeway safe? -> causeway
> Something else. -> menu

== abbey: Odda
The river rose one night in a dry August. Forty sisters went to bed, and in the morning there were eels in the chapel.
> Did anyone survive? -> survivor
> That's enough history. -> menu

== survivor: Odda
One novice. She was out stealing a boat at the time.

She never did give it back.
> [Insight] It's this boat, isn't it? -> confession
> Lucky girl. -> far_bank

== confession: Odda
Forty-one years I've been meaning to return it.
-> menu

== causeway: Odda
By day. Keep the white posts on your left, and if you count more going than coming, don't stop to wonder why.
-> far_bank

== travellers: Odda
A tinker, two pilgrims, and a man in a very good coat who paid not to be remembered.
> Tell me about the man in the coat. -> coat
> Where were the pilgrims going? -> pilgrims
> Never mind. -> menu

== coat: Odda
I just told you what he paid for.
> [10 silver] And what does remembering cost? -> bribed
> [Persuade] He has my sister's ring. -> moved
> Keep his secret, then. -> travellers

== bribed: Odda
About that much. It's all coming back to me.
-> name

== moved: Odda
A little garnet thing? He wore it on a string, like a key.
-> name

== name: Odda
He called himself Corvane. He asked which door of the abbey still had a lock.
> [Journal] Corvane. Thank you. -> menu

== pilgrims: Odda
Home, I hope. They got halfway over, heard something, and asked me to turn round.
-> travellers

== bell: Odda
So that they know it's only me.
> So that who knows? -> drowned
> I'd rather not know. -> menu

== drowned: Odda
The sisters still keep the hours down there. It's rude to row over Compline unannounced.
> Can I ring it? -> ring
> I see. -> menu

== ring: Narrator
The bell makes no sound at all. A moment later, far beneath the hull, another one answers.
-> menu

== shop: Odda
Smoked eel, lamp oil and dry socks. The socks are the dearest.
> [Trade] Show me. -> traded
> Not today. -> menu

== traded: Odda
No refunds once they're wet.
-> menu

== riddle: Odda
Always. What has a bed and never sleeps, a mouth and never eats?
> A river. -> riddle_won
> My uncle Tam. -> riddle_lost

== riddle_won: Odda
Hm. I need a second riddle, or a different job.
-> menu

// The first fault: nothing here leads back out.
== riddle_lost: Odda
Wrong! And the loser has to hear about my knees.
-> knees

== knees: Odda
Now, the left one began in the winter of the long frost.
> Go on. -> other_knee
> I really must be going. -> sit_down

== other_knee: Odda
Which put a strain on the right one, you see. But to understand that, you have to know about the left.
-> knees

== sit_down: Odda
Nonsense, I've barely started.
-> knees

== fare: Odda
Then it's three silver, or one true thing you've never told anyone.
> [3 silver] Here. -> paid
> I was glad when the war came. It got me out of the house. -> truth
> Let me think about it. -> menu

== paid: Odda
Pity. I've plenty of silver.
-> aboard

== truth: Odda
That'll do. That'll do for the return trip as well.
-> aboard

== aboard: Narrator
She pushes off. Within three strokes there's no bank on either side.
> [Keep your eyes on the boat.] -> landed
> [Look over the side.] -> lights

== lights: Narrator
Forty small lights are moving in a line along the riverbed. The last one stops, and is lifted toward you.
> [Look away.] -> landed
> [Raise your hand.] -> landed

== landed: Odda
Far bank. White posts on your left. Ring when you want fetching, and ring twice, so I know it's you.
> Thank you, Odda. -> END
> And if it only rings once? -> last_word

== last_word: Odda
Then I stay at home.

// The second fault: no reply leads to this line.
== discount: Odda
For a friend of the tinker's, I'll take the sting out of the price.
> Much obliged. -> fare
