"""Two conversations that the program once gave up on, though each trap rests on a flag or two.

The owner sent them as cases 2 and 4 of the ticket "Find the traps that go unreported" (commit
0082c0e). Nothing here can generate them, so their shapes were copied out, without their words.
"""

# A menu of 100 questions, for talks.bar. The first 33 are open at the start, and these are the
# questions that unlock the others, in order.
UNLOCKERS = """
    24 26 2 16 32 31 25 19 30 22 37 13 32 8 18 8 48 6 39 51 16 34 45 51 38 57 9 19 6 46 4 42 60 12 45 55
    40 26 70 61 56 66 33 7 70 1 11 51 80 0 78 63 42 31 41 8 24 72 28 30 18 69 57 11 10 40 65
""".split()

# The question that each of the 100 answers asks about.
ASKED_ABOUT = """
    62 13 38 70 37 90 15 70 42 69 26 77 70 75 36 56 11 76 49 40 73 30 37 23 24 23 4 78 84 33 60 8 11 86
    96 16 19 4 10 89 69 87 50 90 67 35 66 30 27 86 75 53 74 35 57 63 84 82 89 45 10 41 78 14 62 75 80 42
    24 31 2 93 34 14 90 28 47 21 42 54 7 12 18 89 28 5 73 81 68 77 87 9 3 15 81 24 77 73 15 50
""".split()

# A story of 300 rooms, with each room's replies as the letters that talks.story takes.
ROOMS = """
    ULTLL TLLU TULL ULT LLTU LUTL LUTL LSLTLU UT TUL TLLUL LUSTL TLLU ULT UTSL UT UT LLTLU LTLLU TULL
    UTLL UT LUT UT TUL SUTL UT TUL UT TU TSU UTL TSU ULTLS UT ULLT TU LULT UTS TU LLTUSL LTU LTLUL TUL
    LLLTU LUTLL LTSU UT TLLU STU LULLT STU ULTS TLLSLU TU TUSLL LTUS TU LLULT TSULL TULL LUST ULT UTL
    TUS LTLU ULLLT ULLLT UTL UT TLU UST TLLU TLUL LTUL TLULL SUT SULLLT LLLSTU LTLUL LULT LUT LTLUL SUTL
    UTLLL LTLLU TU LUT ULLLT ULLT LULT UT UTL TLUL LTLLU TLLU UT TUL LTU TLUSL LLTLU LTUL UT LSULLT UT
    TU STU ULTLLS LTLUL USTL TU ULLT SULTL TULS TUSL STU ULT UTLL LLTUL UST SULT UTL UT LLTUL LLSTLU
    TSLLLU LTULS UT LUTL LLULT LUTLSL TU ULTL UT LTSLU LLUTSL UST ULLLT TLU LSLUT UTL ULTL LLLTU STLLU
    LLLUT LLULT LLTU LTU USTL UT TU SUT TULL SLLULT ULLTL TUL LLLUT LTULL UST LUST LULT LLLUTS LTSUL
    LTUL LTU ULT UT LTLU UST LTSUL ULLTL UST ULLTL UT STLU LLLTU LSUT LUTLL LLLTU SUT SLTLUL TLLUL USLTL
    LUSLT SULT UT TUL TLSU LSUT LTU UT LTLU LUST LLTLU LTSLLU UTL LUT LUT TULL ULT UT UST TUS SLTU LTU
    ULLLT TLLUL SULT USLT TLU TU TU LTLUL ULT LTU ULLLT TU TU TU UT TUS LTU TULL LTU TLUS UT LLUT LLLTU
    TU TSU TULL USLT LULLT SLLUT UTLLL ULLTL UTL TLU TULLL LLUTSL UT TUS LTLU UTS LUT LULTL ULLT TUL
    LULT TSU TUS LLTU LUTLL TLLUL LTUL LUT LLUT ULT SUTL ULLTLS ULT LTUL LTLU UT UT TU UTL LTLU TU LLSTU
    LULLT ULT UT ULT LLULT LUTL TU TU LTU TU TUL TLU UTLL ULTS TULL ULT TSU TUL LTSLU UT ULLTL ULT UT
    UTLL LSLUTL TU ULTL ULTL LLTUL LLLSTU
""".split()
