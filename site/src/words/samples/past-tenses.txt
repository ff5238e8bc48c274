arise:arose:arisen awake:awoke:awoken bear:bore:borne beat:beaten become:became
befall:befell:befallen beget:begot:begotten begin:began:begun behold:beheld bend:bent beset bet
bid:bade:bidden bind:bound bite:bit:bitten bleed:bled blow:blew:blown break:broke:broken breed:bred
bring:brought build:built burst buy:bought cast catch:caught choose:chose:chosen cling:clung
come:came cost creep:crept cut deal:dealt dig:dug draw:drew:drawn drink:drank:drunk
drive:drove:driven dwell:dwelt eat:ate:eaten fall:fell:fallen feed:fed feel:felt fight:fought
find:found flee:fled fling:flung fly:flew:flown forbid:forbade:forbidden forget:forgot:forgotten
forgive:forgave:forgiven forsake:forsook:forsaken freeze:froze:frozen get:got:gotten give:gave:given
grind:ground grow:grew:grown hang:hung:hanged hear:heard hide:hid:hidden hit hold:held hurt
inlay:inlaid input inset keep:kept kneel:knelt know:knew:known lade:laded:laden lay:laid lead:led
leave:left lend:lent let lose:lost make:made mean:meant meet:met mishear:misheard mislay:mislaid
mislead:misled misread mistake:mistook:mistaken offset outbid outgrow:outgrew:outgrown outrun:outran
partake:partook:partaken pay:paid put read rebuild:rebuilt recast redraw:redrew:redrawn
remake:remade rend:rent repay:repaid reread rerun:reran resell:resold resend:resent reset
retake:retook:retaken retell:retold rewind:rewound rewrite:rewrote:rewritten rid ride:rode:ridden
rise:rose:risen rive:rived:riven run:ran say:said see:saw:seen seek:sought sell:sold send:sent set
shake:shook:shaken shed shoe:shod:shoed shoot:shot shrink:shrank:shrunk shut sing:sang:sung
sink:sank:sunk sit:sat slay:slew:slain sleep:slept slide:slid sling:slung slit smite:smote:smitten
speak:spoke:spoken speed:sped:speeded spend:spent spin:spun spit:spat split spread
spring:sprang:sprung stand:stood steal:stole:stolen stick:stuck sting:stung stink:stank:stunk
stride:strode:stridden strike:struck:stricken string:strung swear:swore:sworn sweep:swept
swim:swam:swum swing:swung take:took:taken teach:taught tear:tore:torn tell:told think:thought
throw:threw:thrown thrust tread:trod:trodden
unbend:unbent unbind:unbound understand:understood unmake:unmade
unwind:unwound uphold:upheld upset waylay:waylaid wear:wore:worn weep:wept win:won wind:wound:winded
wring:wrung write:wrote:written
