V\`rZVxVhhPPpr~VjJ\|Pn~VxTJh\|blvfbrpRTPDtVrVzNRd|^jrn`hzRLVtNDl`bptdNJpp\|~JjPbnDv@Zd|x`bnTVNjlnd`rbvRrjtftPPlphBTRHRXLtZ^xVFNRtbBh\HZtLr`V~DHtt@dXvrh`fvNB@bbvbzVTTtDNZxPRndZ^hf\PF@tnFXj^fjpR@\lDr^^`PhZDpvhfHhphvLBnbVZvFlLrbXpBxbHRzDDRxtbd`lp\vP|jTlPbfLF^JXlPBjb|RFdRRFvDDFldffTtDNLp`^tJxZDN\LjtVLfpDj||TjJLbLxlnr@LfhF~`tpXvdhtzvHL@rFPtXNfZT\lPLRPFZvvLt@FP\^LlnNZzVBh@v@^|h^Dj~PDjXl~zzvjbhvZtFLdpLZ\rTpnj^dnjTbVVXDJtbntzRBTDv`dZdhh`vtpFJBF`bJDBJlndtlrRzRRlLdHjbTvbHxJJTxn^V`f~LDjbBt^|tHJ~Jf|LTppJl`\HfJRJjP`BRj\P|LvnbvblbRHPL`bRdjlTdJbJhvDz`PXpP\v|dHxZzRzbFxTh|dHBjxxHx~^`vdH^^xvRDnxDRhjFTj|^Z\HdNBrdBrnffL|zdv~NrtNFB\DvX|RjvnJ`lphTjLfvNVllxV\jDJjdLjRtlxV^NXPPVjBh|JXvzD@bXv|xTBxV`tBNFPtr~LfRzZ|LhPPB|`jvfNRjNnHZV^zXtXDBVrlN|fr^BXT@tD|^H|lFBNHRBDNzPxxxjZzH@dtftXbDh`V~z\ZFlTFdnTvLB`dJHNjl~XVhBFvrvdjD`pDRjbj`FNlbjVl@xz|BlBlzflbVlZTDdTzxtXvvnb~t^vL^LtlrrN\xrfjlX~LvxX^\zD@p|FBVhpT\nVpXZ`RxRXlZtFJDNr@L`hRZHRfvPjPnvRtpBRRfhlFF~PdR~^FtJ@HHTj@Rv``ZHbZNbP\vhDvZRH|RT|tr@^^jhpfDN|pNHVvhfT@dThtzXHzzvjlrV\LnVRD@vxPXjJ@PTpzbvtrhNzFpDR`|BbRhJzNvBv^j^VZbD@Z`n\`zXlHH@XzhTJhN`h~dRzFRRVBtPzD`l|RPpnvxNFFZlXpzdhHbfn@plNtJnvt|^L\pbDNxLZXjVt|bHf@tDZfZZZrF~^@z~dfHPhz~p\ndfRzRZL|\pDVVFvNhFZzlTrFbJzBHV^Td~|vrBJDPlxZZXXpXjHNHlR^lzDfLfJ|Bl^HB`HXNtJL^lr`HpRlNj^vPhj|JvP^NH|rx^RZTT\VjjNH\bVpj`XLB\x^JTr||tfvtht@tfNnfJhBtHvt\DBNH@RB|jjDrzJXxPdPfFxdvTPx`rXJ@fhhNjfHlnJLV\P~TBXhJ^Vl^Bz|@D@bDtlrf^FHBvrPFPzJ|RVzRlplpzt~tXZDdNF^R@@z