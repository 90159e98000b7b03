⟦wxq·Ḣẽẽẽḻḻǒǒǒ, Minji Kim!⟧
⟦g7p·3 ǐǐǐṫẽẽṁṡ⟧
₩129,000
⟦m5b·Ṗṙǒǒǒċẽẽẽẽḋ ṫǒǒ ċḣ…
⟦pbj·Ẏǒǒǔǔ ḣȧȧṽẽẽ⟧ 2 ⟦p5c·ċǒǒǒǔǔṗǒǒṅṡ ḻẽẽḟṫ⟧
Add to cart
Contact us
⟦rxb·ȦȦȦṙṙǐǐǐṽẽẽṡ ḃẏ Wednesday,
January
