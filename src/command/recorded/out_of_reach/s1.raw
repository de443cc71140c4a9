pdJNBBjpVzlzBXz@z^r@N`zrxPPnrB\|j^Z`vrB~LB@FJbdBnbJTbN@VPjzvz`XFr\JN@DFh`Nt\rFzjblvJXp^~BdphBPlt|RVzRlplpzt~tXZDdNF^R@@ztrFBX|zjTBXhJ^Vl^Bz|@D@bDtlrf^FHHDfx^hh`xPdPfFxdvTPx`rXJ@fhhNjfHLjVjPXbRtht@tfNnfJhBtHvt\DBNH@RB\fD|lHFfx^RZTT\VjjNH\bVpj`XLB\x^rTZzbxT~B`HXNtJL^lr`HpRlNj^vPhj|TR^txfJDrBJDPlxZZXXpXjHNHlR^lzDfFD\N@T`|RZL|\pDVVFvNhFZzlTrFbJzB^lPpTFj|bHf@tDZfZZZrF~^@z~dfHPhzd\@bXLlFzdhHbfn@plNtJnvt|^L\pbDNvZZBjF`NN`h~dRzFRRVBtPzD`l|RPpnvxN`|Zv@rhJzNvBv^j^VZbD@Z`n\`zXlHzHhLffV|nVRD@vxPXjJ@PTpzbvtrhNzFzZFfN~BpjhpfDN|pNHVvhfT@dThtzXHz\pRlNrVnHTj@Rv``ZHbZNbP\vhDvZRH|z~`DbtprZHRfvPjPnvRtpBRRfhlFF~PdptdPl@F^p|FBVhpT\nVpXZ`RxRXlZtFJNBtJTR~dvnb~t^vL^LtlrrN\xrfjlX~LftZ|H@dn`FNlbjVl@xz|BlBlzflbVlZTNlvrp`LZdnTvLB`dJHNjl~XVhBFvrvdj|pFjfXRXRBDNzPxxxjZzH@dtftXbDh`VxtRNNj@pZV^zXtXDBVrlN|fr^BXT@tD|JDdPhrR^V`tBNFPtr~LfRzZ|LhPPB|`jR`@vZV~tdLjRtlxV^NXPPVjBh|JXvzD@TV`z~hFJFB\DvX|RjvnJ`lphTjLfvNVlbBbLdVFXDRhjFTj|^Z\HdNBrdBrnffL|dxlrV|JDZzRzbFxTh|dHBjxxHx~^`vdHrvjjv@pplbRHPL`bRdjlTdJbJhvDz`PXHh`nFpxX~Jf|LTppJl`\HfJRJjP`BRj\JlDpdxXvlLdHjbTvbHxJJTxn^V`f~LDjVfNZR~\NDv`dZdhh`vtpFJBF`bJDBJlnBNNjrpNvtFLdpLZ\rTpnj^dnjTbVVXDJTt~L\fJNlnNZzVBh@v@^|h^Dj~PDjXl~Zhj^zXPxzvHL@rFPtXNfZT\lPLRPFZvvRZfZtnLdVLfpDj||TjJLbLxlnr@LfhF~ZzRVT~B|RFdRRFvDDFldffTtDNLp`^tJX~rfzHn@zDDRxtbd`lp\vP|jTlPbfLF^tNRPVLVnPhZDpvhfHhphvLBnbVZvFlLrrnD\x^p^ZxPRndZ^hf\PF@tnFXj^fjpR\ZHz`@V~Lr`V~DHtt@dXvrh`fvNB@bbvJlTn~RrBjtftPPlphBTRHRXLtZ^xVFNRdNvpHbzd